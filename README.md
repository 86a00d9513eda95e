# readmodel

A Stet package that keeps read models: lookup tables that are built by folding a log of numbered
events. It waits on gaps that may still fill, parks a key whose event fails while the others carry
on, rebuilds a new version of a model beside the old, and tells readers whether a write is visible.

One `Feed` puts the log in order, and any number of `Model`s fold its batches, each with its own key
and row types. Your store keeps the log. You pass in the events and the time, and the package uses
no ports. The feed and the models are in memory, and you can save each as bytes, for a restart.

Add it with `stet add DIR acme/readmodel`, where DIR is this folder.

```stet
import acme/readmodel { Feed, Model, Numbered, Rejected }

data Payment { account: Text, cents: Int }

// An event's key, or none if the model has no use for the event.
fn account_of(payment: Payment) -> Text? { payment.account }

// The fold takes a key's row and returns the new one. On both sides, none stands for no row.
fn add_up(balance: Int?, payment: Payment, lowest: Int) -> Int? {
  total = (balance else 0).checked_add(payment.cents) else fail Rejected { reason: "too large" }
  if total < lowest { fail Rejected { reason: "overdrawn" } }
  total
}

fn main() {
  log: List<Numbered<Payment>> = [
    Numbered { number: 1, event: Payment { account: "ann", cents: 500 } },
    Numbered { number: 2, event: Payment { account: "bo", cents: -200 } },
    Numbered { number: 3, event: Payment { account: "ann", cents: 100 } },
  ]

  var feed = Feed<Payment>.new(patience: 5s)
  var balances = Model.new(account_of, add_up(_, _, 0))

  // Do this on a timer, with all the events after feed.position, and even if there are none.
  received = feed.receive(log, Clock.monotonic())
  for gap in received.gaps { Console.print("gave up on {gap}") }
  for number in received.late { Console.print("{number} came too late") }
  for parked in balances.apply(received.batch).parked {
    Console.print("parked {parked.key}: {parked.reason}")  // parked bo: overdrawn
  }

  Console.print("{balances.get("ann") else 0} {balances.is_visible(2)}")  // 600 false

  // Version 2 allows an overdraft. Readers see version 1 until it has caught up.
  balances.rebuild(account_of, add_up(_, _, -1000))
  while balances.replay_position() < feed.position {
    after = balances.replay_position()
    page = log.filter(each => each.number > after).first_items(2)
    report = balances.apply(feed.replay(after, page))
    for parked in report.parked { Console.print("parked {parked.key}: {parked.reason}") }
  }

  if balances.blocker is some(number) { Console.print("the rebuild is stuck on {number}") }
  Console.print("{balances.get("bo") else 0} {balances.is_visible(2)}")  // -200 true
}
```

demo/main.stet goes further, with two models, gaps and a retry.

## The calls

| Call | What it does |
|-|-|
| `Feed.new(patience)` | Starts at event 1. A gap's wait begins when the first event beyond it arrives. |
| `feed.receive(events, now)` | Takes events in any order, with repeats. Returns the `batch` whose turn has come, the `gaps` that it gave up on, and the numbers that came too `late`. |
| `feed.replay(after, events)` | Makes a batch from a page of your store, for a rebuild or a model that's behind. Fails with `Missing` if the page skips an event that the feed released. |
| `feed.open_gaps()`, `feed.gaps_given_up()` | List the gaps that it's waiting on, and all that it has given up on. |
| `feed.save()`, `Feed.restore(save, patience)` | Turn a feed into bytes and back. Saving fails with `TooDeep` if a waiting event can't be read back. Restoring fails with `Damaged`. |
| `Model.new(key_of, fold, label)` | Makes version 1 of a model. The first two are named functions, which can't use ports. The label is only needed for saving. |
| `model.apply(batch)` | Folds in what's new, and reports the keys that it `parked` and whether a rebuild `took_over`. Fails with `Behind` if the model missed an earlier batch, which a replay mends. |
| `model.get(key)` | Returns a row. A parked key's row is as it was before the event that failed. |
| `model.visibility(number)` | Says whether a write is `visible`, `pending`, `parked` or `skipped` in a gap. `is_visible` tests for the first. |
| `model.retry(version, fold)` | Gives a version a mended fold, and tries its parked events again. To drop an event, have the fold return the row as it was. |
| `model.push(version, number, fold)` | Folds in one parked write, with a fold that's used just this once. Returns whether it `went_through`, and a `report` like a retry's. Fails with `NoSuchVersion`. |
| `model.rebuild(key_of, fold, label)` | Starts the next version, which takes over by itself. Replay to it from `model.replay_position()`. `cancel_rebuild()` drops it. |
| `model.blocker` | The event that keeps a rebuild from taking over, though it has caught up. It's the lowest number in the way, whether the rebuild parked, skipped or dropped it. |
| `model.allow_dropping(version)` | Lets that rebuild drop events, both those it has passed and those to come, and reports whether it `took_over`. For the live version it does nothing, and for any other it fails with `NoSuchVersion`. |
| `model.live`, `model.next` | The live version and the rebuild, each with its `version`, `label`, `position`, `rows()`, `parked()`, `is_parked(key)` and `visibility(number)`. |
| `model.live.skipped_gaps()` | Lists the gaps that a version has skipped, in order, as `Gap`s like the feed's. A rebuild has its own. |
| `model.save()` | Returns bytes. Fails with `NoLabel` if a version's label is missing or empty, naming the live one first, or with `TooDeep` if something can't be read back. |
| `Model.restore(save, offers)` | Returns the `model`, and the rebuild that was `left_out` if its label wasn't offered. Fails with `NotOffered` if the live version's wasn't, or with `Damaged`. |

- **Keep rows small,** since the fold makes a new row for each event. A list that grows with each of
  100,000 events takes most of a minute. A model's versions share their key and row types, so use a
  variant if a row's shape changes.
- **Give each `receive` all that your store has in `feed.open_gaps()`,** since the feed gives up on
  what it isn't given. If you read by the page, add one page after `feed.highest`, as the demo does.
  One page after `feed.position` isn't enough, because it can end before a gap that has filled.
- **Memory** goes to the rows, the gaps, and the events that are waiting or parked. There's no limit
  on those, so watch for keys that stay parked. Events that have no key or are dropped take none.

## Pushing one write through

A retry's fold gets every parked event, and all that follow. To make one exception, such as an
overdraft that has been approved, push the write. With bo parked on write 2, as above:

```stet
pushed = balances.push(1, 2, add_up(_, _, -1000))
Console.print("{pushed.went_through} {balances.get("bo") else 0}")  // true -200
for parked in pushed.report.parked { Console.print("still parked on {parked.number}") }
```

| The write, in that version | What happens |
|-|-|
| Its key is parked on it, and your fold accepts it | It goes through, and is visible there. The key's later events are tried with the version's own fold. |
| Its key is parked on it, and your fold rejects it | It stays parked, with the row as it was. The key takes your fold's reason. |
| It's parked behind an earlier event of its key | It stays parked, and your fold isn't called, since **a key's events are only applied in order.** Push or retry the earlier event first. The report has its number. |
| It's visible, pending or skipped | Nothing changes, and the report is empty. So it's safe to push a write again. |

The report lists just the write's key, if that's left parked, and says whether a rebuild `took_over`.
The version keeps its fold, its label and its permission.

**A push isn't in the log, so keep your own record of it.** It only changes the version that you name.
- **A rebuild folds the write with its own fold,** whether it's under way or starts later. If that
  parks the write, which is visible in the live version, the rebuild is blocked until you push the
  write there too, or retry with a fold that accepts it. A push before the rebuild has reached the
  write does nothing. If its fold accepts the write, nothing blocks it, and readers get that fold's
  row, even if yours made a different one.
- **A restore from an earlier save undoes the push.** The write is parked again, or is pending until
  the model catches up and tries it with the version's own fold. Push it again then. A save from
  after the push has its result, and needs no offer of your fold.

A push takes about the same time however many other events are parked, in either version and in any
order. Once a rebuild has caught up, the first push looks through its parked events and its gaps, which
takes about 20 ms for a million, and so does the first after a retry or a restore. The model then keeps
the number of each event that's in the way, until the rebuild ends or there's a retry.

## When a rebuild is blocked

Readers keep the live version, and both versions go on taking batches. To find the reason, ask the
rebuild about the number in `model.blocker`, with `model.next?.visibility(number)`.

| It says | The reason | What to do |
|-|-|-|
| `parked` | The rebuild **parked** an event that's visible in the live version. `model.next?.parked()` lists its parked keys, with the fold's reasons. | Mend the fold, and `retry` the rebuild's version. If the write was an exception, `push` it in that version. |
| `skipped` | The rebuild **skipped** a late event that the live version has. | Start the rebuild again, and replay from a store that has the event. |
| `visible` | The rebuild **dropped** the event: it has no key for it, and the live version applied or parked it under one. | If that's a mistake, mend the key function and start the rebuild again. If you mean it, call `allow_dropping` with the rebuild's version. |

An event isn't dropped if the live version had no key for it either, or skipped it. Nor is it if the
rebuild gives it another key, or if its fold removes the row or leaves it as it was.

`allow_dropping` needs no second replay. If the rebuild has caught up and nothing else is in its way,
it takes over in that call, and the dropped events are then visible, even one that was parked. The
permission covers every event that the rebuild drops, and none that it parked or skipped. A retry
keeps it, and a later rebuild starts without it.

## Restarting

Save the feed and each model whenever you like, and store the bytes yourself. Functions can't be
saved, so each version has a label that stands for its key function and fold. To restore a model,
offer the functions for each label that its save may have.

```stet
import bytes { Bytes }
import acme/readmodel { Feed, Model, Numbered, Offer, Rejected }

data Payment is Bytes { account: Text, cents: Int }
type Balances = Model<Payment, Text, Int>

// account_of and add_up are as above.

fn main() {
  log: List<Numbered<Payment>> = [
    Numbered { number: 1, event: Payment { account: "ann", cents: 500 } },
    Numbered { number: 2, event: Payment { account: "bo", cents: -200 } },
    Numbered { number: 3, event: Payment { account: "ann", cents: 100 } },
  ]

  // The first process saves the model after event 1 and the feed after event 2, and then crashes.
  var feed = Feed<Payment>.new(patience: 5s)
  var balances = Balances.new(account_of, add_up(_, _, 0), label: "strict")
  _ = balances.apply(feed.receive(log[..1], Clock.monotonic()).batch)
  model_save = balances.save()
  _ = balances.apply(feed.receive(log[..2], Clock.monotonic()).batch)
  restart(feed.save(), model_save, log)
}

fn restart(feed_save: [u8], model_save: [u8], log: [Numbered<Payment>]) {
  var feed = Feed<Payment>.restore(feed_save, patience: 5s)
  restored = Balances.restore(model_save, [
    Offer { label: "strict", key_of: account_of, fold: add_up(_, _, 0) },
    Offer { label: "lenient", key_of: account_of, fold: add_up(_, _, -1000) },
  ])

  if restored.left_out is some(rebuild) { Console.print("left out a rebuild: {rebuild}") }
  var balances = take restored.model
  Console.print("{balances.get("ann") else 0} {balances.visibility(2)}")  // 500 pending

  // A model that's behind its feed catches up by a replay. One that's ahead needs nothing.
  while balances.replay_position() < feed.position {
    after = balances.replay_position()
    page = log.filter(each => each.number > after).first_items(2)
    for parked in balances.apply(feed.replay(after, page)).parked {
      Console.print("parked {parked.key}: {parked.reason}")  // parked bo: overdrawn
    }
  }

  // Then poll as before.
  news = log.filter(each => each.number > feed.position)
  _ = balances.apply(feed.receive(news, Clock.monotonic()).batch)
  Console.print("{balances.get("ann") else 0} {balances.visibility(2)}")  // 600 parked
}
```

**Your store must still have every event after the lowest position in the saves that you restore.**
That's the lowest of `feed.position` and each model's `replay_position()`, as they were when saved,
so a rebuild that's under way holds it back. Trim only once those saves are safely stored. Parked
events are in the save, so the store needn't keep them. If it lacks an event that a model needs, the
replay fails with `Missing`. If it lacks one that the feed needs, that's a gap, which is given up on.
A new rebuild or a new model still needs the whole log, and so does starting again without a save.

**Readers see a model as it was saved, until it catches up.** A write that was made since is
`pending` and isn't in the rows, even if it was visible before the restart. So catch up before you
let in readers who mustn't see a write go away. A retry, a push, a permission, a rebuild or a takeover
since the save is undone too, so a write that one of them made visible can be parked or skipped again
until you repeat it. Save after each of those.

- **Waits begin again.** Each open gap gets its full wait, from the first time that the restored feed
  is given. A gap that was given up on before the feed's save isn't reported again, and a later one
  can be.
- **Ask the model which writes it lacks,** with `model.live.skipped_gaps()`. A feed from an older save
  may release an event that the model had skipped, and then lists no gap for it. The model stays
  without that event until a rebuild is replayed it.
- **A label is your word for the functions,** and nothing checks them. If it's offered twice, the
  first is used. A retry keeps the label, so from then on offer the mended fold under it. Restoring
  retries nothing, and never causes a takeover.
- **`Damaged`** is for bytes that were cut short, added to or changed, that are a feed's given as a
  model's or the reverse, or that don't read as your types. The checksum is a CRC-32, which shows an
  accident and not a forgery.
- **A rebuild that's left out needn't read as your types,** so you can roll back to a release that
  doesn't know its rows, keys or events. The live version has to, and so does a rebuild whose label
  you offer. So give a rebuild a new label if it makes rows of a new shape. The checksum covers the
  whole save, even a rebuild that's left out.
- **Your events, keys and rows are written in Stet's binary format** (`stet doc BYTES`), with their
  records' versions, so a later release can upgrade them, as the next section says. A program that
  never saves can use any types.
- **A save that succeeds restores,** given the same types and its labels. Saving reads back each key,
  row and event that it writes, and fails with `TooDeep` if one can't be read, so keep your last save
  until then. The usual cause is depth, such as a `json.Tree` that's over 100 deep. The failure is the
  same for any other, such as two keys whose stand-ins are equal.
- **A save grows** with the rows, the gaps and the events that are waiting or parked, and not with
  the length of the log.

## Changing your saved types

`stet accept` records your types, and refuses a later release that would misread an old save. To
convert old values, give the new type an `upgrade` (`stet doc HOW.migrate`). Upgrading a key or a row
from a built-in type such as `Text` to a record, or widening an integer, needs no confirmation, and the
rows are still checked. A key's `upgrade` has to keep different keys different, or the save is `Damaged`.

**If your saved/ folder mentions `PackedBacklog` but not `ParkedKeys`,** it's from an earlier copy of
this package, and taking this one needs a confirmation. Add the package, change none of your own types
yet, and run `stet accept packed.Versioned=packed.ParkedKeys`. The bytes are the same, so your saves
still restore, and your rows are still checked.

**Give each model a row type of its own, or a change to its rows may not be checked.** A save doesn't
say what its values mean, and `stet accept` only knows which pairs of key and row types your program
reads, and not which model has which. If two models have the same pair, and you change one's, the old
pair is still read and so nothing is refused. Two-place rows that become four-place then restore 5.00
as 0.0500, and other changes can make the save `Damaged`.

```stet
type Balance = Decimal(2)
type Takings = Decimal(2)  // Not `= Balance`, which is only another name for that type.
type Balances = Model<Payment, Text, Balance>
type DailyTakings = Model<Payment, Text, Takings>
```

Now a release that makes either one a `Decimal(4)` is refused. For other rows, declare a record for
each model. If your models share a Decimal today, declare a second with the same places, and run
`stet accept` before you change either. Your saves still restore.

**Some safe changes are refused unless you make them in steps.** The error may suggest `:lost`, but
that turns off the check on your rows, and none of these needs it. One release can hold all the steps,
so long as you commit each file that `stet accept` writes.

| To | Do this |
|-|-|
| Upgrade a row and add a model, or change the types of two models, or of a model and its events | Make one change, run `stet accept`, and then make the next. Old types are paired with new ones by a guess, so that also keeps the check sound. |
| Give a record its second version | Add `is_saved = true` to its line, beside `version = 2` and the `upgrade`. If it's inside another record that has a line for `Bytes`, add that there too. |
| Upgrade a key or a row from a type that you declared, such as a Decimal, to a record | Keep the old type as it was, for the `upgrade` to take, and run `stet accept OLD=NEW` with their names. |
| Upgrade two models' keys to one record, `Account` | Upgrade the first to `Account`, and accept. Upgrade the second to a copy of it, `Payer`, and accept. Then change `Payer` to `Account`, delete the copy, and run `stet accept Payer=Account`. |
| Widen a key to the type that another model's key has | Widen it to a type of its own, such as `type Id = Int where it >= 0` for a `u32`. |

## Limits

- **Only `Rejected` parks a key.** A panic in a fold, such as an overflow, isn't caught, and happens
  again when the log is fed in after a restart. So fail, and don't panic.
- **Pass only your store's own numbers.** One that's far ahead of the log is a long gap, and isn't
  refused. Once the wait is over, its event is released, every missing number below it is given up
  on and reported, and the real events that follow are all late. No rebuild can finish either, since
  your store can't replay that number. To recover, restore saves from before it came, or make a new
  feed and new models, and feed the log in from its start.
- **A model goes by numbers alone.** Give it one feed's batches, restore only saves of one log
  together, and have your store replay the same event under the same number. Nothing checks those.
- **A late event is reported, and only a replay picks it up,** to a rebuild or a model that hasn't
  passed its number. A version that has passed it goes on calling it skipped.
- **A feed that's restored more often than its patience never gives up on a gap,** since each restore
  begins the wait again. Every key stays held up behind that gap.
- **One value that's too deep stops every save,** for as long as it's waiting, parked or in a row, and
  `TooDeep` doesn't say which. JSON is read deeper than a save can hold, so limit what senders give you.
- **A rebuild with no label stops the saves too,** even once it has taken over. No call adds a label,
  so it takes another rebuild.
- **Saving takes about three times the model's memory.**
- **A rollback only excuses a rebuild that's left out.** An older release finds a save `Damaged` if the
  live rows have a field that it doesn't know, or a new kind of event is parked or waiting in it.

## What's proved

Of a model:
- A version never applies an event twice, and applies each key's events in order.
- Each event that it takes, and that has a key, is applied or parked under that key. It's parked only
  if its own fold failed or its key was already parked, and it stays so until it's applied.
- `get` returns the live version's row, and never a rebuild's. That row comes of folding the key's
  applied events in turn. A pushed event gets the push's fold, and any other gets the fold that the
  version had at the time.
- A write is visible just when the live version has folded its event into that row, or has no key for
  it. Otherwise `visibility` gives the live version's reason: pending, parked or skipped.
- A version's `skipped_gaps()` have just the numbers that it calls skipped. They're in order, and no
  two touch.
- A write that's visible stays visible, and one that's parked stays so until it's visible. So a
  rebuild takes over only when it has applied, or has no key for, every event that the old version
  applied. Its rows can still differ, even for a write that was pushed.
- A rebuild drops an event just when it has no key for it, the live version's key function has one,
  and the live version didn't skip its number. A rebuild that has dropped one never takes over
  unless it was allowed to.
- `allow_dropping` gives its permission to the rebuild that it names, and for any other version
  changes nothing. A rebuild starts without it, and no batch, retry or push changes it.
- A rebuild that has caught up takes over, or else `blocker` is the first event that it lacks or has
  dropped without permission. That holds after each `apply`, `retry`, push of a parked write, and
  `allow_dropping` of that rebuild.
- A retry gives its fold to the version that you name, and leaves the other alone. A key stays parked
  only on an event that the new fold rejects.
- A push goes through, and says so, just when the write's key is parked on it in the named version and
  the push's fold accepts it. That fold is applied to no other event.
- A push changes no other key's row or parked events. It leaves the version's fold, label and
  permission alone, and the other version too. But a push or a retry can let a rebuild take over, and
  readers then get the rebuild's row for every key.
- After a push that goes through, the key only stays parked on an event that the version's own fold
  rejects. A parked write that doesn't go through stays parked with the row as it was, and if the
  push's fold rejected it, the key has that reason.
- Pushing a write that isn't parked in that version changes nothing, so a write can't go through
  twice there. A push fails just for a version that's neither live nor being rebuilt.
- A batch is refused just when the model has missed an earlier one, and then nothing changes.

Of a feed:
- Each number that it moves past is either released or reported in a gap, and never both. A number
  that arrives in time is released, or waits behind a gap. `open_gaps()` has just the numbers that
  are awaited.
- The event that's released for a number is the first that came with it. In a replay, it's the page's
  first.
- A gap is given up on in the first `receive` that's at least `patience` after a later event arrived,
  and never sooner. The time of a call is the latest `now` that the feed has been given.
- `late` has every number that's delivered after its gap was given up on, and no other.
- A replay has each of the page's numbers that's above `after` and no higher than `feed.position`. It
  skips only numbers that were given up on, and is only refused if the page lacks a released event.

Of saving and restoring:
- A restored feed has the patience that it's given, and no wait begins until its first `receive`.
- Each restored version has the functions of the first offer with its label.
- A rebuild is left out, and reported, just when its label isn't offered, and is then never read as
  your types. A restore only fails with `NotOffered` for the live version's label.
- Leaving aside the step to bytes and back, a restored model goes on numbering versions from where it
  was. Each rebuild gets the next number, so one that's left out never has its number used again.
- A restored rebuild that has caught up has a `blocker` just when an event is in its way.
- `NoLabel` comes just when a version has no label, and names the live one first.

**That a save restores, and gives back what you saved, is only tested.** It should give back:
- A feed's position, waiting events and gaps given up on.
- Each version's number, label, position, rows, skipped numbers, parked events with their order and
  reasons, first dropped event and permission.

The proofs cover just the two ends: saving gathers all of those, and restoring builds a feed or a model
from just what it's handed. They don't cover writing each one to the bytes, reading it back or handing
it over.

In the package's own code, no index is out of range and no event number overflows, even the largest.

### After a restore

All that's proved of a feed and a model holds of restored ones, from the restore on, and whatever
bytes were accepted. But the proofs take the save as their start, and don't look behind it:
- A row is the saved row, with the events that were applied since folded into it. That the saved row
  came from the earlier events was proved of the model that saved it.
- A write that was visible in the save counts as applied. It stays visible and is never folded again,
  whichever feed the batches come from. Nothing is proved of what the old process did after the save.
- A gap that was open in the save counts as first seen in the restored feed's first call.
- Of the events that a rebuild dropped before the save, only the first is known.

### Where the proofs stop

- They're checked for events, keys and rows that are Ints, with key functions and folds that look
  their answers up in any table (proved.stet), and not for your own types. They assume that your key
  function and your fold return or fail, and don't panic or loop forever. Your release doesn't
  prove them again, so it keeps a few guards at run time that are proved here.
- Rows are tied to events by a record that only proofs have, which is kept beside the one call of the
  fold (rows.stet). It's proved to hold what the fold returned.
- The feed and the model are proved apart. Passing one's batches to the other is up to you, and
  nothing checks that a model's batches all come from one feed.
- "Arrives" means that you pass it to `receive`. The feed can't know what else your store has.
- A rebuild is compared with the old version by number. If your store replays a different event under
  the same number, nothing notices.
- To tell whether the live version had a key for an event, its key function is asked again, about the
  replayed event. That this finds just the events that it applied or parked is only tested.

## What's only tested

- The keys and reasons in a report's `parked`, and what `parked()` and `is_parked` say.
- What `replay_position()` and `gaps_given_up()` return, and the order of `open_gaps()`.
- The numbers in `Behind` and `NoSuchVersion`, that `Missing` names the lowest number that's lacking,
  and the failures' messages.
- That the demo's poll hands the feed every event that commits in time.
- That a restored feed or model answers every later call as the saved one would have. Saves from
  different times are tested together against the plain versions in tests/.
- That an older release restores a save whose left-out rebuild has types that it doesn't know.
- That a save which succeeds restores, even with values that are deep or odd.
- That damaged bytes are refused, and that restoring calls no key function or fold.
- That a program with its own types can be released, and can restart (test/importer.sh).
- That a change of places is refused if each model has its own row type (test/own_rows.sh).
- That a key can be upgraded or widened with its rows still checked (test/upgraded_keys.sh), and that
  a program can take this package in place of an earlier copy (test/taking_new_package.sh).
- The steps for the changes that are otherwise refused (test/changes_in_steps.sh).
- A save's size and speed (test/restart.stet). After two million events, 100,000 rows and 2,000 gaps
  take 1.5 MB, and about 15 ms to save and restore. A million parked keys take under two seconds.
- The speed. test/scale.stet runs a million events through each hard case, which takes about 0.1 to
  0.4 s a case. test/pushes.stet pushes 100,000 parked writes in turn in under 0.1 s, with or
  without a rebuild that has caught up.
- That memory doesn't grow with the events that have no key or are dropped (test/memory.stet).

tests/ checks the calls by example, with thousands of gaps and keys in one call, and against plain
versions on random histories, which also look at what a reader gets.

## What's checked at run time

A `Number` is checked to be at least 1, so use `Number.of` on one from outside. Every save checks that
your keys, rows and events can be read back. A restore checks the checksum, and that what it reads
keeps the rules of a feed or a model. The package panics if the count of versions overflows, or if an
event or a rebuild that it has just seen is gone.
