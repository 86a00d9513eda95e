# readmodel

A Stet package that keeps read models: lookup tables that are built by folding a log of numbered
events. It waits on gaps that may still fill, parks a key whose event fails while the others carry
on, rebuilds a new version of a model beside the old, and tells readers whether a write is visible.

One `Feed` puts the log in order, and any number of `Model`s fold its batches, each with its own key
and row types. Your store keeps the log. You pass in the events and the time, and the package uses
no ports. The models are in memory, so after a restart you feed the log in again from its start.

Add it with `stet add DIR acme/readmodel`, where DIR is this folder.

```stet
import acme/readmodel { Feed, Model, Numbered, Rejected }

data Payment { account: Text, cents: Int }

// An event's key, or none if the model has no use for the event.
fn account_of(payment: Payment) -> Text? { payment.account }

// The fold takes a key's row and returns the new one. On both sides, none stands for no row.
fn add_up(balance: Int?, payment: Payment, lowest: Int) -> Int? {
  total = (balance else 0).checked_add(payment.cents) else fail Rejected { reason: "too large" }
  if total < lowest { fail Rejected { reason: "overdrawn" } }
  total
}

fn main() {
  log: List<Numbered<Payment>> = [
    Numbered { number: 1, event: Payment { account: "ann", cents: 500 } },
    Numbered { number: 2, event: Payment { account: "bo", cents: -200 } },
    Numbered { number: 3, event: Payment { account: "ann", cents: 100 } },
  ]

  var feed = Feed<Payment>.new(patience: 5s)
  var balances = Model.new(account_of, add_up(_, _, 0))

  // Do this on a timer, with the events after feed.position, and even if there are none.
  received = feed.receive(log, Clock.monotonic())
  for gap in received.gaps { Console.print("gave up on {gap}") }
  for number in received.late { Console.print("{number} came too late") }
  for parked in balances.apply(received.batch).parked {
    Console.print("parked {parked.key}: {parked.reason}")  // parked bo: overdrawn
  }

  Console.print("{balances.get("ann") else 0} {balances.is_visible(2)}")  // 600 false

  // Version 2 allows an overdraft. Readers see version 1 until it has caught up.
  balances.rebuild(account_of, add_up(_, _, -1000))
  while balances.replay_position() < feed.position {
    after = balances.replay_position()
    page = log.filter(each => each.number > after).first_items(2)
    report = balances.apply(feed.replay(after, page))
    for parked in report.parked { Console.print("parked {parked.key}: {parked.reason}") }
  }

  if balances.blocker is some(number) { Console.print("the rebuild is stuck on {number}") }
  Console.print("{balances.get("bo") else 0} {balances.is_visible(2)}")  // -200 true
}
```

demo/main.stet goes further, with two models, gaps and a retry.

## The calls

| Call | What it does |
|-|-|
| `Feed.new(patience)` | Starts at event 1. A gap's wait begins when the first event beyond it arrives. |
| `feed.receive(events, now)` | Takes events in any order, with repeats. Returns the `batch` whose turn has come, the `gaps` that it gave up on, and the numbers that came too `late`. |
| `feed.replay(after, events)` | Makes a batch from a page of your store, for a rebuild or a model that's behind. Fails with `Missing` if the page skips an event that the feed released. |
| `feed.open_gaps()`, `feed.gaps_given_up()` | List the gaps that it's waiting on, and all that it has given up on. |
| `Model.new(key_of, fold)` | Makes version 1 of a model. Both are named functions, which can't use ports. |
| `model.apply(batch)` | Folds in what's new, and reports the keys that it `parked` and whether a rebuild `took_over`. Fails with `Behind` if the model missed an earlier batch, which a replay mends. |
| `model.get(key)` | Returns a row. A parked key's row is as it was before the event that failed. |
| `model.visibility(number)` | Says whether a write is `visible`, `pending`, `parked` or `skipped` in a gap. `is_visible` tests for the first. |
| `model.retry(version, fold)` | Gives a version a mended fold, and tries its parked events again. To drop an event, have the fold return the row as it was. |
| `model.rebuild(key_of, fold)` | Starts the next version, which takes over by itself. Replay to it from `model.replay_position()`. `cancel_rebuild()` drops it. |
| `model.blocker` | The event that keeps a rebuild from taking over, though it has caught up. If it's parked there, retry that version, and if it was skipped, rebuild again. |
| `model.live`, `model.next` | The live version and the rebuild, each with its `version`, `position`, `rows()`, `parked()`, `is_parked(key)` and `visibility(number)`. |

- **Fail, and don't panic.** Only `Rejected` parks a key. A panic in a fold isn't caught.
- **Keep rows small,** since the fold makes a new row for each event. A model's versions share their
  key and row types, so use a variant if a row's shape changes.
- **If the log has many gaps,** reading one page after `feed.position` waits once for each page.
  Read after `feed.highest` instead, along with `feed.open_gaps()`, and the waits overlap.
- **Memory** goes to the rows, the gaps, and the events that are waiting or parked. There's no limit
  on those, so watch for keys that stay parked.

## What's proved

- A version of a model never applies an event twice, and applies each key's events in order.
- Each event that it takes, and that has a key, is applied or parked under that key. It's parked only
  if its own fold failed or its key was already parked, and it stays so until it's applied.
- A write that has been applied is visible, and one that's parked, skipped or not yet reached isn't.
- A write that's visible stays visible. So a rebuild takes over only when it has applied, or has no
  key for, every event that the old version applied.
- Each number that the feed moves past is either released or reported in a gap, and never both. A
  number that arrives in time is released, or waits behind a gap.
- A gap is given up on only if a later event arrived at least `patience` before.
- A replay leaves out no number in its range but those that were given up on.
- No index is out of range and no event number overflows, even the largest. The count of versions is
  checked at run time.

The proofs are checked for events, keys and rows that are Ints, with key functions and folds that
look their answers up in any table (proved.stet). They follow events by number, through a record
that's kept beside the one call of the fold.

## What's only tested

- That each number keeps its own event, and that the rows hold what the fold returned.
- That things do move on: a gap is given up on once its wait is over, a retry applies all that it
  can, a complete replay is accepted, and a rebuild that's ready takes over.
- What's in `late`, `open_gaps()`, the reports and `blocker`, and which reason `visibility` gives
  for a write that isn't visible.

tests/ checks those by example, and against plain versions on random histories. test/scale.stet runs
a million events through each hard case, which takes about 0.1 to 0.3 s a case. A `Number` is
checked at run time to be at least 1, so use `Number.of` on one from outside.
