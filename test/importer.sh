#!/bin/sh
# Adds the package to a new project, as a user would, and releases a program that has its own types.
set -eu

package=$PWD
scratch=$(mktemp -d)
trap 'rm -rf "$scratch"' EXIT
cd "$scratch"
stet new shop tool empty
cd shop
stet add "$package" acme/readmodel

cat > src/main.stet <<'END'
import acme/readmodel { Feed, Model, Numbered, Rejected }

data Sale { shop: Text, till: Int?, amount: F64 }

fn till_of(sale: Sale) -> (Text, Int?)? { (sale.shop, sale.till) }

fn add_up(total: F64?, sale: Sale) -> F64? {
  if sale.amount < 0.0 { fail Rejected { reason: "it's negative" } }
  (total else 0.0) + sale.amount
}

fn main() {
  log = [Numbered<Sale> { number: 1, event: Sale { shop: "web", till: none, amount: 2.5 } }]
  var feed = Feed<Sale>.new(5s), totals = Model.new(till_of, add_up)
  _ = totals.apply(feed.receive(log, Clock.monotonic()).batch)
  _ = totals.retry(1, add_up)
  totals.rebuild(till_of, add_up)
  _ = totals.allow_dropping(2)
  _ = totals.apply(feed.replay(totals.replay_position(), log))
  Console.print("version {totals.live.version} has {totals.get(("web", none)) else 0.0}")
}
END

stet release
test "$(out/main)" = "version 2 has 2.5"

# A release proves each claim that it depends on again, for the program's own types, and that search
# can fail. So whatever those types are, it has to depend on none, even for a guard.
grep '^claims: [0-9]*, not proved here' out/main.report
if grep -E 'that claims prove|the checker of claims' out/main.report; then
  echo "the release depends on the package's claims"
  exit 1
fi
