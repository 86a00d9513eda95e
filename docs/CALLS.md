# Using feeds and models

[README.md](../README.md) explains the words on this page, and has an example to start from.

## The calls

| Call | What it does |
|-|-|
| `Feed.new(patience)` | Starts at event 1. A gap's wait begins when the first event beyond it arrives. |
| `feed.receive(events, now)` | Takes events in any order, with repeats. Returns the `batch` whose turn has come, the `gaps` that it gave up on, and the numbers that came too `late`. |
| `feed.replay(after, events)` | Makes a batch from a page of your store, for a rebuild or a model that's behind. Fails with `Missing` if the page skips an event that the feed released. |
| `feed.open_gaps()`, `feed.gaps_given_up()` | List the gaps that it's waiting on, and all that it has given up on. |
| `feed.save()`, `Feed.restore(save, patience)` | Turn a feed into bytes and back. Saving fails with `TooDeep` if a waiting event can't be read back. Restoring fails with `Damaged`. |
| `Model.new(key_of, fold, label)` | Makes version 1 of a model. The first two are named functions, which can't use ports. The label is only needed for saving. |
| `model.apply(batch)` | Folds in what's new, and reports the keys that it `parked` and whether a rebuild `took_over`. Fails with `Behind` if the model missed an earlier batch, which a replay mends. |
| `model.get(key)` | Returns a row. A parked key's row is as it was before the event that failed. |
| `model.visibility(number)` | Says whether a write is `visible`, `pending`, `parked` or `skipped` in a gap. `is_visible` tests for the first. |
| `model.retry(version, fold)` | Gives a version a mended fold, and tries its parked events again. To drop an event, have the fold return the row as it was. |
| `model.push(version, number, fold)` | Folds in one parked write, with a fold that's used just this once. Returns whether it `went_through`, and a `report` like a retry's. Fails with `NoSuchVersion`. |
| `model.rebuild(key_of, fold, label)` | Starts the next version, which takes over by itself. Replay to it from `model.replay_position()`. `cancel_rebuild()` drops it. |
| `model.blocker` | Holds the event that keeps a rebuild from taking over, though it has caught up. It's the lowest such number, whether the rebuild parked, skipped or dropped it. |
| `model.allow_dropping(version)` | Lets that rebuild drop events, both those it has passed and those to come, and reports whether it `took_over`. For the live version it does nothing, and for any other it fails with `NoSuchVersion`. |
| `model.live`, `model.next` | Hold the live version and the rebuild, each with its `version`, `label`, `position`, `rows()`, `parked()`, `is_parked(key)` and `visibility(number)`. |
| `model.live.skipped_gaps()` | Lists the gaps that a version has skipped, in order, as `Gap`s like the feed's. A rebuild has its own. |
| `model.save()` | Returns bytes. Fails with `NoLabel` if a version's label is missing or empty, naming the live one first, or with `TooDeep` if something can't be read back. |
| `Model.restore(save, offers)` | Returns the `model`, and the rebuild that was `left_out` if its label wasn't offered. Fails with `NotOffered` if the live version's wasn't, or with `Damaged`. |

## Using them well

- **Keep rows small,** since the fold makes a new row for each event. A list that grows with each of
  100,000 events takes most of a minute. A model's versions share their key and row types, so use a
  variant if a row's shape changes.
- **Give each `receive` all that your store has in `feed.open_gaps()`,** since the feed gives up on
  what it isn't given. If you read by the page, add one page after `feed.highest`, as the demo does.
  One page after `feed.position` isn't enough, because it can end before a gap that has filled.
- **Memory** goes to the rows, the gaps, and the events that are waiting or parked. There's no limit
  on those, so watch for keys that stay parked. Events that have no key or are dropped take none.

## Pushing one write through

A retry's fold gets every parked event, and all that follow. To make one exception, such as an
overdraft that has been approved, push the write. These lines can go in README.md's first example,
just before its rebuild, where bo is parked on write 2:

```stet
pushed = balances.push(1, 2, add_up(_, _, -1000))
Console.print("{pushed.went_through} {balances.get("bo") else 0}")  // true -200
for parked in pushed.report.parked { Console.print("still parked on {parked.number}") }
```

| The write, in that version | What happens |
|-|-|
| Its key is parked on it, and your fold accepts it | It goes through, and is visible there. The key's later events are tried with the version's own fold. |
| Its key is parked on it, and your fold rejects it | It stays parked, with the row as it was. The key takes your fold's reason. |
| It's parked behind an earlier event of its key | It stays parked, and your fold isn't called, since **a key's events are only applied in order.** Push or retry the earlier event first. The report has its number. |
| It's visible, pending or skipped | Nothing changes, and the report is empty. So it's safe to push a write again. |

The report lists just the write's key, if that's left parked, and says whether a rebuild `took_over`.
The version keeps its fold, its label and its permission.

**A push isn't in the log, so keep your own record of it.** It only changes the version that you name.
- **A rebuild folds the write with its own fold,** whether it's under way or starts later. If that
  parks the write, which is visible in the live version, the rebuild is blocked until you push the
  write there too, or retry with a fold that accepts it. A push before the rebuild has reached the
  write does nothing. If its fold accepts the write, nothing blocks it, and readers get that fold's
  row, even if yours made a different one.
- **A restore from an earlier save undoes the push.** The write is parked again, or is pending until
  the model catches up and tries it with the version's own fold. Push it again then. A save from
  after the push has its result, and needs no offer of your fold.

A push takes about the same time however many other events are parked, in either version and in any
order. Once a rebuild has caught up, the first push looks through its parked events and its gaps, which
takes about 20 ms for a million, and so does the first after a retry or a restore. The model then keeps
the number of each event that blocks the rebuild, until that ends or there's a retry.

## When a rebuild is blocked

Readers keep the live version, and both versions go on taking batches. To find the reason, ask the
rebuild about the number in `model.blocker`, with `model.next?.visibility(number)`.

| It says | The reason | What to do |
|-|-|-|
| `parked` | The rebuild **parked** an event that's visible in the live version. `model.next?.parked()` lists its parked keys, with the fold's reasons. | Mend the fold, and `retry` the rebuild's version. If the write was an exception, `push` it in that version. |
| `skipped` | The rebuild **skipped** a late event that the live version has. | Start the rebuild again, and replay from a store that has the event. |
| `visible` | The rebuild **dropped** the event: it has no key for it, and the live version applied or parked it under one. | If that's a mistake, mend the key function and start the rebuild again. If you mean it, call `allow_dropping` with the rebuild's version. |

An event isn't dropped if the live version had no key for it either, or skipped it. Nor is it if the
rebuild gives it another key, or if its fold removes the row or leaves it as it was.

`allow_dropping` needs no second replay. If the rebuild has caught up and nothing else blocks it,
it takes over in that call, and the dropped events are then visible, even one that was parked. The
permission covers every event that the rebuild drops, and none that it parked or skipped. A retry
keeps it, and a later rebuild starts without it.

## Limits

- **Only `Rejected` parks a key.** A panic in a fold, such as an overflow, isn't caught, and happens
  again when the log is fed in after a restart. So fail, and don't panic.
- **Pass only your store's own numbers.** One that's far ahead of the log is a long gap, and isn't
  refused. Once the wait is over, its event is released, every missing number below it is given up
  on and reported, and the real events that follow are all late. No rebuild can finish either, since
  your store can't replay that number. To recover, restore saves from before it came, or make a new
  feed and new models, and feed the log in from its start.
- **A model goes by numbers alone.** Give it one feed's batches, restore only saves of one log
  together, and have your store replay the same event under the same number. Nothing checks those.
- **A late event is reported, and only a replay picks it up,** to a rebuild or a model that hasn't
  passed its number. A version that has passed it goes on calling it skipped.

[SAVING.md](SAVING.md#limits) has the limits on saving and restoring.
