#!/bin/sh
# Adds the package to a new project, as a user would, and releases two programs that have their own
# types. The first never saves, and its events can't be saved. The second is run twice, and restarts.
. test/releases/new_project.sh

# A release proves each claim that it depends on again, for the program's own types, and that search
# can fail. So whatever those types are, it has to depend on none, even for a guard.
release() {
  stet release
  grep '^claims: [0-9]*, not proved here' out/main.report
  if grep -E 'that claims prove|the checker of claims' out/main.report; then
    echo "the release depends on the package's claims"
    exit 1
  fi
}

cat > src/main.stet <<'END'
import acme/readmodel { Feed, Model, Numbered, Rejected }

data Sale { shop: Text, till: Int?, amount: F64, with_tax: fn(F64) -> F64 = tax_free }

fn tax_free(amount: F64) -> F64 { amount }

fn till_of(sale: Sale) -> (Text, Int?)? { (sale.shop, sale.till) }

fn add_up(total: F64?, sale: Sale) -> F64? {
  if sale.amount < 0.0 { fail Rejected { reason: "it's negative" } }
  (total else 0.0) + sale.with_tax(sale.amount)
}

fn main() {
  log = [Numbered<Sale> { number: 1, event: Sale { shop: "web", till: none, amount: 2.5 } }]
  var feed = Feed<Sale>.new(5s), totals = Model.new(till_of, add_up)
  _ = totals.apply(feed.receive(log, Clock.monotonic()).batch)
  _ = totals.retry(1, add_up)
  _ = totals.push(1, 1, add_up)
  totals.rebuild(till_of, add_up)
  _ = totals.allow_dropping(2)
  _ = totals.apply(feed.replay(totals.replay_position(), log))
  Console.print("version {totals.live.version} has {totals.get(("web", none)) else 0.0}")
}
END

release
test "$(out/main)" = "version 2 has 2.5"

cat > src/main.stet <<'END'
import acme/readmodel { Feed, Model, Numbered, Offer, Rejected }
import bytes { Bytes }
import io

data Sale is Bytes { shop: Text, till: Int?, amount: F64 }
data Takings is Bytes { sales: Int, total: F64 }
type Totals = Model<Sale, (Text, Int?), Takings>

fn till_of(sale: Sale) -> (Text, Int?)? { (sale.shop, sale.till) }

fn add_up(takings: Takings?, sale: Sale, lowest: F64) -> Takings? {
  if sale.amount < lowest { fail Rejected { reason: "it's too low" } }
  Takings { sales: (takings?.sales else 0) + 1, total: (takings?.total else 0.0) + sale.amount }
}

fn sale(number: Int, amount: F64) -> Numbered<Sale> {
  Numbered { number, event: Sale { shop: "web", till: none, amount } }
}

// Sale 1 is applied, 2 is parked, and 4 waits for 3.
fn start() {
  var feed = Feed<Sale>.new(1h), totals = Totals.new(till_of, add_up(_, _, 0.0), "no refunds")
  log = [sale(1, 2.5), sale(2, -1.0), sale(4, 8.0)]
  _ = totals.apply(feed.receive(log, Clock.monotonic()).batch)
  io.save("saves/feed", feed.save())
  io.save("saves/totals", totals.save())
}

fn restart() {
  offer: Offer<Sale, (Text, Int?), Takings> =
    Offer { label: "no refunds", key_of: till_of, fold: add_up(_, _, 0.0) }
  var feed = Feed<Sale>.restore(io.read("saves/feed"), 1h)
  var totals = Totals.restore(io.read("saves/totals"), [offer]).model
  _ = totals.apply(feed.receive([sale(3, 4.0)], Clock.monotonic()).batch)
  _ = totals.retry(1, add_up(_, _, -5.0))
  if totals.get(("web", none)) is some(row) { Console.print("{row.sales} sales of {row.total}") }
}

fn main() {
  if Env.args().is_empty() { start() } else { restart() }
}
END

stet needs src/main.stet --fix
stet accept
release
mkdir saves
out/main
test "$(out/main again)" = "4 sales of 13.5"
