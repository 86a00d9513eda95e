# Makes a scratch project that adds the package, as a user's would, and moves into it.
set -eu

package=$PWD
scratch=$(mktemp -d)
trap 'rm -rf "$scratch"' EXIT
cd "$scratch"
stet new shop tool empty
cd shop
stet add "$package" acme/readmodel
