#!/bin/sh
# Runs each of README.md's examples as a newcomer would, and compares it with the output that's shown.
. test/releases/new_project.sh

# Prints one of README.md's blocks, given its language and its place among that language's.
block() {
  awk -v fence='```'"$1" -v wanted="$2" '
    $0 == "```" { is_inside = 0 }
    is_inside { print }
    $0 == fence && ++seen == wanted { is_inside = 1 }
  ' "$package/README.md"
}

examples=$(grep -c '^```stet$' "$package/README.md")
for example in $(seq "$examples"); do
  block stet "$example" > src/main.stet
  block text "$example" > "$scratch/shown"
  stet run > "$scratch/printed"
  diff "$scratch/shown" "$scratch/printed"
done
