# Saving and restoring

[README.md](../README.md#restarting) has an example of a restart, and explains the words on this page.

## What a restart needs

**Your store must still have every event after the lowest position in the saves that you restore.**
That's the lowest of `feed.position` and each model's `replay_position()`, as they were when saved,
so a rebuild that's under way holds it back. Trim only once those saves are safely stored. Parked
events are in the save, so the store needn't keep them. If it lacks an event that a model needs, the
replay fails with `Missing`. If it lacks one that the feed needs, that's a gap, which is given up on.
A new rebuild or a new model still needs the whole log, and so does starting again without a save.

**Readers see a model as it was saved, until it catches up.** A write that was made since is
`pending` and isn't in the rows, even if it was visible before the restart. So catch up before you
let in readers who mustn't see a write go away. A retry, a push, a permission, a rebuild or a takeover
since the save is undone too, so a write that one of them made visible can be parked or skipped again
until you repeat it. Save after each of those.

## How saves behave

- **Waits begin again.** Each open gap gets its full wait, from the first time that the restored feed
  is given. A gap that was given up on before the feed's save isn't reported again, and a later one
  can be.
- **Ask the model which writes it lacks,** with `model.live.skipped_gaps()`. A feed from an older save
  may release an event that the model had skipped, and then lists no gap for it. The model stays
  without that event until a rebuild is replayed it.
- **A label is your word for the functions,** and nothing checks them. If it's offered twice, the
  first is used. A retry keeps the label, so from then on offer the mended fold under it. Restoring
  retries nothing, and never causes a takeover.
- **`Damaged`** is for bytes that were cut short, added to or changed, that are a feed's given as a
  model's or the reverse, or that don't read as your types. The checksum is a CRC-32, which shows an
  accident and not a forgery.
- **A rebuild that's left out needn't read as your types,** so you can roll back to a release that
  doesn't know its rows, keys or events. The live version has to, and so does a rebuild whose label
  you offer. So give a rebuild a new label if it makes rows of a new shape. The checksum covers the
  whole save, even a rebuild that's left out.
- **Your events, keys and rows are written in Stet's binary format** (`stet doc BYTES`), with their
  records' versions, so a later release can upgrade them, as the next section says. A program that
  never saves can use any types.
- **A save that succeeds restores,** given the same types and its labels. Saving reads back each key,
  row and event that it writes, and fails with `TooDeep` if one can't be read, so keep your last save
  until then. The usual cause is depth, such as a `json.Tree` that's over 100 deep. The failure is the
  same for any other, such as two keys whose stand-ins are equal.
- **A save grows** with the rows, the gaps and the events that are waiting or parked, and not with
  the length of the log.

## Changing your saved types

`stet accept` records your types, and refuses a later release that would misread an old save. To
convert old values, give the new type an `upgrade` (`stet doc HOW.migrate`). Upgrading a key or a row
from a built-in type such as `Text` to a record, or widening an integer, needs no confirmation, and the
rows are still checked. A key's `upgrade` has to keep different keys different, or the save is `Damaged`.

**If your saved/ folder mentions `PackedBacklog` but not `ParkedKeys`,** it's from an earlier copy of
this package, and taking this one needs a confirmation. Add the package, change none of your own types
yet, and run `stet accept packed.Versioned=packed.ParkedKeys`. The bytes are the same, so your saves
still restore, and your rows are still checked.

**Give each model a row type of its own, or a change to its rows may not be checked.** A save doesn't
say what its values mean, and `stet accept` only knows which pairs of key and row types your program
reads, and not which model has which. If two models have the same pair, and you change one's, the old
pair is still read and so nothing is refused. Two-place rows that become four-place then restore 5.00
as 0.0500, and other changes can make the save `Damaged`.

```stet
type Balance = Decimal(2)
type Takings = Decimal(2)  // Not `= Balance`, which is only another name for that type.
type Balances = Model<Payment, Text, Balance>
type DailyTakings = Model<Payment, Text, Takings>
```

Now a release that makes either one a `Decimal(4)` is refused. For other rows, declare a record for
each model. If your models share a Decimal today, declare a second with the same places, and run
`stet accept` before you change either. Your saves still restore.

**Some safe changes are refused unless you make them in steps.** The error may suggest `:lost`, but
that turns off the check on your rows, and none of these needs it. One release can hold all the steps,
so long as you commit each file that `stet accept` writes.

| To | Do this |
|-|-|
| Upgrade a row and add a model, or change the types of two models, or of a model and its events | Make one change, run `stet accept`, and then make the next. Old types are paired with new ones by a guess, so that also keeps the check sound. |
| Give a record its second version | Add `is_saved = true` to its line, beside `version = 2` and the `upgrade`. If it's inside another record that has a line for `Bytes`, add that there too. |
| Upgrade a key or a row from a type that you declared, such as a Decimal, to a record | Keep the old type as it was, for the `upgrade` to take, and run `stet accept OLD=NEW` with their names. |
| Upgrade two models' keys to one record, `Account` | Upgrade the first to `Account`, and accept. Upgrade the second to a copy of it, `Payer`, and accept. Then change `Payer` to `Account`, delete the copy, and run `stet accept Payer=Account`. |
| Widen a key to the type that another model's key has | Widen it to a type of its own, such as `type Id = Int where it >= 0` for a `u32`. |

## Limits

- **A feed that's restored more often than its patience never gives up on a gap,** since each restore
  begins the wait again. Every key stays held up behind that gap.
- **One value that's too deep stops every save,** for as long as it's waiting, parked or in a row, and
  `TooDeep` doesn't say which. JSON is read deeper than a save can hold, so limit what senders give you.
- **A rebuild with no label stops the saves too,** even once it has taken over. No call adds a label,
  so it takes another rebuild.
- **Saving takes about three times the model's memory.**
- **A rollback only excuses a rebuild that's left out.** An older release finds a save `Damaged` if the
  live rows have a field that it doesn't know, or a new kind of event is parked or waiting in it.
