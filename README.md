# readmodel

This Stet package is for a service that stores what happens as a log of numbered events, such as
payments. It keeps lookup tables that are worked out from that log, such as each account's balance,
and applies each event to them at most once, even if events come twice, late or out of order.

Your own store keeps the log. You pass in the events and the time, and the package uses no ports. It
keeps its tables in memory, and you can save them as bytes for a restart.

## The words that it uses

- A **model** is one lookup table, which has a row for each key. You give it two functions. The **key
  function** says which key an event belongs to, and the **fold** makes that key's new row from its
  old row and the event.
- A **feed** puts the log's events in order, and releases them in **batches**. One feed serves any
  number of models, and each can have its own types of key and row.
- A **gap** is a run of numbers that haven't arrived, though a later one has. All later events wait,
  since a missing one could belong to any key. The feed waits for a time that you choose, which is its
  **patience**. Then it gives up, reports the numbers and goes on.
- A **parked key** is one whose event the fold rejected. That event and the key's later ones are set
  aside, and the other keys carry on. You can **retry** them all with a mended fold, or **push** one
  through as an exception.
- A **version** is a model's rows, with the two functions that made them. Readers see the **live**
  version. To change the functions, you start a **rebuild**, which is a new version, and **replay**
  the log to it. It takes over once it has applied all that the live one has. If it has caught up and
  can't take over, the event that stops it is its **blocker**.
- A **write** is an event, as its sender sees it. It's **visible** once the live version has applied
  it or found no key for it, and a reader can ask about it by its number.

## Keeping a model

To try the package, make a project and add it, where DIR is this folder:

```sh
stet new shop tool empty
cd shop
stet add DIR acme/readmodel
```

Put this in src/main.stet, and run it with `stet run`. It keeps balances that mustn't go below 0, and
then rebuilds them to allow an overdraft.

```stet
import acme/readmodel { Feed, Model, Numbered, Rejected }

data Payment { account: Text, cents: Int }

// An event's key, or none if the model has no use for the event.
fn account_of(payment: Payment) -> Text? { payment.account }

// The fold takes a key's row and returns the new one. On both sides, none stands for no row.
fn add_up(balance: Int?, payment: Payment, lowest: Int) -> Int? {
  total = (balance else 0).checked_add(payment.cents) else fail Rejected { reason: "too large" }
  if total < lowest { fail Rejected { reason: "overdrawn" } }
  total
}

fn main() {
  log: List<Numbered<Payment>> = [
    Numbered { number: 1, event: Payment { account: "ann", cents: 500 } },
    Numbered { number: 2, event: Payment { account: "bo", cents: -200 } },
    Numbered { number: 3, event: Payment { account: "ann", cents: 100 } },
  ]

  var feed = Feed<Payment>.new(patience: 5s)
  var balances = Model.new(account_of, add_up(_, _, 0))

  // Do this on a timer, with all the events after feed.position, and even if there are none.
  received = feed.receive(log, Clock.monotonic())
  for gap in received.gaps { Console.print("gave up on {gap}") }
  for number in received.late { Console.print("{number} came too late") }
  for parked in balances.apply(received.batch).parked {
    Console.print("parked {parked.key}: {parked.reason}")
  }

  Console.print("{balances.get("ann") else 0} {balances.is_visible(2)}")

  // Version 2 allows an overdraft. Readers see version 1 until it has caught up.
  balances.rebuild(account_of, add_up(_, _, -1000))
  while balances.replay_position() < feed.position {
    after = balances.replay_position()
    page = log.filter(each => each.number > after).first_items(2)
    report = balances.apply(feed.replay(after, page))
    for parked in report.parked { Console.print("parked {parked.key}: {parked.reason}") }
  }

  if balances.blocker is some(number) { Console.print("the rebuild is stuck on {number}") }
  Console.print("{balances.get("bo") else 0} {balances.is_visible(2)}")
}
```

It prints this:

```text
parked bo: overdrawn
600 false
-200 true
```

[demo/main.stet](demo/main.stet) goes further, with two models, gaps and a retry. Run it from this
folder with `stet run demo/main.stet`.

## Restarting

Save the feed and each model whenever you like, and store the bytes yourself. Functions can't be
saved, so each version has a **label** that stands for its key function and fold. To restore a model,
offer the functions for each label that its save may have. This is a whole program too.

```stet
import bytes { Bytes }
import acme/readmodel { Feed, Model, Numbered, Offer, Rejected }

data Payment is Bytes { account: Text, cents: Int }
type Balances = Model<Payment, Text, Int>

fn account_of(payment: Payment) -> Text? { payment.account }

fn add_up(balance: Int?, payment: Payment, lowest: Int) -> Int? {
  total = (balance else 0).checked_add(payment.cents) else fail Rejected { reason: "too large" }
  if total < lowest { fail Rejected { reason: "overdrawn" } }
  total
}

fn main() {
  log: List<Numbered<Payment>> = [
    Numbered { number: 1, event: Payment { account: "ann", cents: 500 } },
    Numbered { number: 2, event: Payment { account: "bo", cents: -200 } },
    Numbered { number: 3, event: Payment { account: "ann", cents: 100 } },
  ]

  // The first process saves the model after event 1 and the feed after event 2, and then crashes.
  var feed = Feed<Payment>.new(patience: 5s)
  var balances = Balances.new(account_of, add_up(_, _, 0), label: "strict")
  _ = balances.apply(feed.receive(log[..1], Clock.monotonic()).batch)
  model_save = balances.save()
  _ = balances.apply(feed.receive(log[..2], Clock.monotonic()).batch)
  restart(feed.save(), model_save, log)
}

fn restart(feed_save: [u8], model_save: [u8], log: [Numbered<Payment>]) {
  var feed = Feed<Payment>.restore(feed_save, patience: 5s)
  restored = Balances.restore(model_save, [
    Offer { label: "strict", key_of: account_of, fold: add_up(_, _, 0) },
    Offer { label: "lenient", key_of: account_of, fold: add_up(_, _, -1000) },
  ])

  if restored.left_out is some(rebuild) { Console.print("left out a rebuild: {rebuild}") }
  var balances = take restored.model
  Console.print("{balances.get("ann") else 0} {balances.visibility(2)}")

  // A model that's behind its feed catches up by a replay. One that's ahead needs nothing.
  while balances.replay_position() < feed.position {
    after = balances.replay_position()
    page = log.filter(each => each.number > after).first_items(2)
    for parked in balances.apply(feed.replay(after, page)).parked {
      Console.print("parked {parked.key}: {parked.reason}")
    }
  }

  // Then poll as before.
  news = log.filter(each => each.number > feed.position)
  _ = balances.apply(feed.receive(news, Clock.monotonic()).batch)
  Console.print("{balances.get("ann") else 0} {balances.visibility(2)}")
}
```

It prints this:

```text
500 pending
parked bo: overdrawn
600 parked
```

Your store must still have the events that came after the saves, and readers see a model as it was
saved until it has caught up.

## Where to read more

Read the limits on these two pages before you rely on the package.

- [docs/CALLS.md](docs/CALLS.md) lists every call. It says how to poll, how to push a write through
  and what to do about a blocked rebuild.
- [docs/SAVING.md](docs/SAVING.md) says what a restart needs and what it undoes, and how to change
  the types that you save.

[NOTES.md](NOTES.md) has the rules that must always hold, and the finer ones.
[AGENTS.md](AGENTS.md) shows a programmer around the code and the tests.

## What's proved and what's only tested

It's proved that a model applies an event at most once, and in order within its key, and that a failing
event holds up no other key. It's proved that a rebuild takes over only when it has applied all that the
old version has, apart from events that it has no key for. It's also proved that a gap is only given up
on after its full wait, and is then reported by number.

The proofs are checked for events, keys and rows that are Ints, and not for your own types. That a save
gives back what you saved is only tested. So are the refusal of damaged saves, the details in reports,
and the package's speed and memory. The sections below give the full lists.

Run these in this folder. Together they take about ten minutes the first time.

```sh
stet prove --thorough           # Proves the claims.
stet test --thorough --scripts  # Runs all the tests, and the scripts in test/.
```

While you work, plain `stet test` runs the quick tests in well under a minute.

## What's proved, in detail

### Models

- A version never applies an event twice, and applies each key's events in order.
- Each event that it takes, and that has a key, is applied or parked under that key. It's parked only
  if its own fold failed or its key was already parked, and it stays so until it's applied.
- `get` returns the live version's row, and never a rebuild's. That row comes of folding the key's
  applied events in turn. A pushed event gets the push's fold, and any other gets the fold that the
  version had at the time.
- A write is visible just when the live version has folded its event into that row, or has no key for
  it. Otherwise `visibility` gives the live version's reason: pending, parked or skipped.
- A version's `skipped_gaps()` have just the numbers that it calls skipped. They're in order, and no
  two touch.
- A write that's visible stays visible, and one that's parked stays so until it's visible. So a
  rebuild takes over only when it has applied, or has no key for, every event that the old version
  applied. Its rows can still differ, even for a write that was pushed.
- A rebuild drops an event just when it has no key for it, the live version's key function has one,
  and the live version didn't skip its number. A rebuild that has dropped one never takes over
  unless it was allowed to.
- `allow_dropping` gives its permission to the rebuild that it names, and for any other version
  changes nothing. A rebuild starts without it, and no batch, retry or push changes it.
- A rebuild that has caught up takes over, or else `blocker` is the first event that it lacks or has
  dropped without permission. That holds after each `apply`, `retry`, push of a parked write, and
  `allow_dropping` of that rebuild.
- A retry gives its fold to the version that you name, and leaves the other alone. A key stays parked
  only on an event that the new fold rejects.
- A push goes through, and says so, just when the write's key is parked on it in the named version and
  the push's fold accepts it. That fold is applied to no other event.
- A push changes no other key's row or parked events. It leaves the version's fold, label and
  permission alone, and the other version too. But a push or a retry can let a rebuild take over, and
  readers then get the rebuild's row for every key.
- After a push that goes through, the key only stays parked on an event that the version's own fold
  rejects. A parked write that doesn't go through stays parked with the row as it was, and if the
  push's fold rejected it, the key has that reason.
- Pushing a write that isn't parked in that version changes nothing, so a write can't go through
  twice there. A push fails just for a version that's neither live nor being rebuilt.
- A batch is refused just when the model has missed an earlier one, and then nothing changes.

### Feeds

- Each number that it moves past is either released or reported in a gap, and never both. A number
  that arrives in time is released, or waits behind a gap. `open_gaps()` has just the numbers that
  are awaited.
- The event that's released for a number is the first that came with it. In a replay, it's the page's
  first.
- A gap is given up on in the first `receive` that's at least `patience` after a later event arrived,
  and never sooner. The time of a call is the latest `now` that the feed has been given.
- `late` has every number that's delivered after its gap was given up on, and no other.
- A replay has each of the page's numbers that's above `after` and no higher than `feed.position`. It
  skips only numbers that were given up on, and is only refused if the page lacks a released event.

### Saving and restoring

- A restored feed has the patience that it's given, and no wait begins until its first `receive`.
- Each restored version has the functions of the first offer with its label.
- A rebuild is left out, and reported, just when its label isn't offered, and is then never read as
  your types. A restore only fails with `NotOffered` for the live version's label.
- Leaving aside the step to bytes and back, a restored model goes on numbering versions from where it
  was. Each rebuild gets the next number, so one that's left out never has its number used again.
- A restored rebuild that has caught up has a `blocker` just when an event blocks it.
- `NoLabel` comes just when a version has no label, and names the live one first.

**That a save restores, and gives back what you saved, is only tested.** It should give back:
- A feed's position, waiting events and gaps given up on.
- Each version's number, label, position, rows, skipped numbers, parked events with their order and
  reasons, first dropped event and permission.

The proofs cover just the two ends: saving gathers all of those, and restoring builds a feed or a model
from just what it's handed. They don't cover writing each one to the bytes, reading it back or handing
it over.

In the package's own code, no index is out of range and no event number overflows, even the largest.

### After a restore

All that's proved of a feed and a model holds of restored ones, from the restore on, and whatever
bytes were accepted. But the proofs take the save as their start, and don't look behind it:
- A row is the saved row, with the events that were applied since folded into it. That the saved row
  came from the earlier events was proved of the model that saved it.
- A write that was visible in the save counts as applied. It stays visible and is never folded again,
  whichever feed the batches come from. Nothing is proved of what the old process did after the save.
- A gap that was open in the save counts as first seen in the restored feed's first call.
- Of the events that a rebuild dropped before the save, only the first is known.

### Where the proofs stop

- They're checked for events, keys and rows that are Ints, with key functions and folds that look
  their answers up in any table (proved.stet), and not for your own types. They assume that your key
  function and your fold return or fail, and don't panic or loop forever. Your release doesn't
  prove them again, so it keeps a few guards at run time that are proved here.
- Rows are tied to events by a record that only proofs have, which is kept beside the one call of the
  fold (rows.stet). It's proved to hold what the fold returned.
- The feed and the model are proved apart. Passing one's batches to the other is up to you, and
  nothing checks that a model's batches all come from one feed.
- "Arrives" means that you pass it to `receive`. The feed can't know what else your store has.
- A rebuild is compared with the old version by number. If your store replays a different event under
  the same number, nothing notices.
- To tell whether the live version had a key for an event, its key function is asked again, about the
  replayed event. That this finds just the events that it applied or parked is only tested.

## What's only tested, in detail

Tests cover each of these, and no proof does:
- The keys and reasons in a report's `parked`, and what `parked()` and `is_parked` say.
- What `replay_position()` and `gaps_given_up()` return, and the order of `open_gaps()`.
- The numbers in `Behind` and `NoSuchVersion`, that `Missing` names the lowest number that's lacking,
  and the failures' messages.
- That the demo's poll hands the feed every event that commits in time.
- That a restored feed or model answers every later call as the saved one would have. Saves from
  different times are tested together against the plain versions in tests/.
- That an older release restores a save whose left-out rebuild has types that it doesn't know.
- That a save which succeeds restores, even with values that are deep or odd.
- That damaged bytes are refused, and that restoring calls no key function or fold.
- That a program with its own types can be released, and can restart (test/importer.sh).
- That a change of places is refused if each model has its own row type (test/own_rows.sh).
- That a key can be upgraded or widened with its rows still checked (test/upgraded_keys.sh), and that
  a program can take this package in place of an earlier copy (test/taking_new_package.sh).
- That saves keep their bytes, and that a program which has accepted the package's saved types has
  nothing to confirm (test/no_confirmation.sh).
- The steps for the changes that are otherwise refused (test/changes_in_steps.sh).
- A save's size and speed (test/restart.stet). After two million events, 100,000 rows and 2,000 gaps
  take 1.5 MB, and about 15 ms to save and restore. A million parked keys take under two seconds.
- That the two examples above print what they're shown to print (test/readme.sh).
- The speed. test/scale.stet runs a million events through each hard case, which takes about 0.1 to
  0.4 s a case. test/pushes.stet pushes 100,000 parked writes in turn in under 0.1 s, with or
  without a rebuild that has caught up.
- That memory doesn't grow with the events that have no key or are dropped (test/memory.stet).

The tests in tests/ check the calls by example, and with thousands of gaps and keys in one call. They
also compare the package with plain versions on random histories, and look at what a reader gets.

## What's checked at run time

A `Number` is checked to be at least 1, so use `Number.of` on one from outside. Every save checks that
your keys, rows and events can be read back. A restore checks the checksum, and that what it reads
keeps the rules of a feed or a model. The package panics if the count of versions overflows, or if an
event or a rebuild that it has just seen is gone.
