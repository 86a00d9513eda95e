# Reviews

## 2027-01-07, at a4fe4b6

### What was tried
All of it from programs that add the package, as a user's would.
- 20,000 random histories of 200 steps, with gaps, late events, rebuilds, retries, pushes and restores
  from saves that don't match. No event was applied twice or out of order, no visible write went away
  without a restore, every skipped number had been reported, and no write went through twice.
- Saves of odd keys, rows and events: optionals, empty records, empty and non-ASCII text, NULs,
  tuples, the extreme Ints, and trees on each side of the depth limit. Only bug 1 failed.
- A second release that upgrades its events and rows, both parked and waiting.
- The times for a fold that holds a table of 200,000 prices, and for pushes beside a rebuild (bug 2).
- The README's three examples, and the gaps that are listed below.

### Bugs

**1. A save can succeed, and then be refused as damaged.** This takes unusual data, but the whole
save is lost, and nothing says so until the restart.
- Input: events and rows are `data Hook is Bytes { body: json.Tree }`, and the fold puts the event's
  body inside a list: `Hook { body: :list([hook.body]) }`. Event 1's body is
  `json.try_decode<json.Tree>("[".repeat(100) + "]".repeat(100))`, which a sender could supply. Apply
  it, save the model, and restore those bytes with the same types and label.
- Right answer: the model restores, or else `save` fails with `TooDeep`, so that the caller keeps its
  last good save. README.md promises that failure for a value that's "nested too deeply to be read
  back", and keeps `Damaged` for bytes that were changed or don't read as the caller's types.
- What it did: `save` returned 254 bytes, and `restore` failed with "the save is damaged". A feed does
  the same if a waiting event holds that wrapped body. With 99 in place of 100, both restore.

**2. Pushing many writes takes minutes once a rebuild has caught up.**
- Input: the ticket's case 6, and then its case 5. Each of n accounts is parked on its only event, and
  each write is pushed in version 1. A rebuild with the strict fold is replayed the log, and each write
  is pushed again in version 2, as README.md says to do for an exception.
- Right answer: a second or so. The same pushes in version 1 take 17 ms for 100,000.
- What it did: the rebuild took over, but the time grew with the square of n. It was 2.3 s for
  25,000, 10 s for 50,000, about a minute for 100,000 and 5 min 21 s for 200,000.
- The live version suffers too. With one write pushed and a rebuild blocked on it, pushing the other
  99,999 in version 1 took 2 minutes.
- So do a few pushes, if the keys are busy. With 1,000 accounts parked on 1,000 events each, pushing
  each account's first write in the rebuild took 30 s, against under 1 ms in version 1.
- README.md gives a cost for each push, and case 6's limit is for a model with no rebuild. But the
  README's advice is to retry with a laxer fold, which lets the unapproved writes through too. That's
  just what the ticket asked to avoid.

### Known gaps, for the owner to decide
README.md or NOTES.md gives each of the first six, and each was seen to happen.
1. **A rebuild can undo a push without warning.** Cy's 900 is voided by a push, as in case 3. A later
   rebuild that allows an overdraft takes over with no blocker and nothing in its report, and cy then
   has -900. Should a rebuild be held back by a write that was pushed in the live version?
2. **A restore from before a push parks the write again,** though readers had seen it as visible.
3. **A write that's parked behind an earlier one of its key can't be pushed** (NOTES.md's question).
4. **One wild number stops the log.** After events 1 and 2^63 - 1 and the wait, events 2 to 4 are all
   late and skipped. Saves keep that state, so a restart doesn't mend it.
5. **A gap can hold up every key for far longer than the patience of 5 s.** After one call with a time
   that's a day ahead, it waits a day. A feed that's restored every 4 s never gives up on it.
6. **A feed that's restored from an older save than its model can hide a skipped write.** The model
   skipped 1, and the restored feed then releases 1. Ann has 100 and not 600, and the write is in none
   of `gaps`, `late` or `gaps_given_up()`. Only `visibility(1)` and the old process's report show it.
7. **Upgrading a saved record takes a step that README.md doesn't give.** With `version = 2` and an
   `upgrade` on a row or an event, `stet accept` and `stet release` stop with `old-bytes`. After
   `stet accept` with `TYPE:same` for each, the old saves were upgraded correctly.

## 2027-01-07, second review, at 691f8bf

### What was tried
All of it from programs that add the package, and where the first review didn't look. Its two bugs
and seven gaps weren't tried again, and no code has changed since.
- About 30 pairs of releases, with `stet accept` between them, that change a key or a row, or add or
  drop a model. Some were rolled back, too. They gave the bug below, and gaps 1 and 2.
- The same 2,000 random histories, with rebuilds, retries, pushes and restores, in eight other
  sets of types: optionals, bytes, floats with NaN, Frozen, times, i128 and Sets, Trees, and RawJson.
  Each gave just the answers that Ints do. With optionals, so did a release, and 100 of the histories
  gave the native answers as JavaScript and as Wasm.
- A million events that are shuffled, share two numbers, are 2^32 apart or remove their rows, and a
  million pushes on one key or beside a rebuild that's behind. Each case took under 3 s.
- Saves of 2.2 GB and of 20 million rows, and of odd or deep JSON as a sender would supply it.
- Eight tasks that deliver to, save and restore one model at once, and the extreme patiences.

### Bugs

**1. A release that upgrades a key is refused, unless its saves are declared lost.** No data is lost,
and the refusal is loud. But the only way past it turns off the check on the rows as well.
- Input: a program saves and restores a `Model<Pay, Text, Int>`, and has run `stet accept`. Its next
  release changes the key to this record, as `stet doc HOW.migrate` says to:
  ```stet
  data Account { name: Text }
  Account is Bytes {
    version = 2
    fn upgrade(take old: Text) -> Account { Account { name: old } }
  }
  ```
- Right answer: it's accepted and released. README.md says of "your events, keys and rows" that "a
  later release can upgrade them". The same upgrade of the row alone, from Int, is accepted as it is.
- What it did: `stet check`, `accept`, `build` and `release` all fail with "old-bytes: `Versioned` may
  have been saved as `PackedBacklog`, which `Int` may reject or misread". Those first two types are
  private to the package. The error advises an `upgrade`, which is already there.
- This isn't the first review's gap 7, since `:same` doesn't help, whether it's given for the key,
  for `Versioned` or for `saved`. What passes is `packed.Versioned:lost`, which says that no old save
  need be read. The old save then restores correctly. But when the row changed from `Decimal(2)` to
  `Decimal(4)` in the same release, that went through with it, and ann's 5.00 came back as 0.0500.
- Two other safe changes are refused in the same way. One widens a key from u32 to Int. The other
  upgrades a row from Int to a record, and also adds a second model whose rows are Bools.

### Known gaps, for the owner to decide
Each was seen to happen.
1. **With two models of the same key and row types, a change to one's rows isn't checked.** Both
   have Text keys and `Decimal(2)` rows, and the next release makes one's `Decimal(4)`, under the same
   label. `stet accept`, `stet release` and `restore` all pass, and ann's 5.00 is now 0.0500. With one
   model, `stet accept` refuses that. A change from Int to a variant passes too, and the save is then
   `Damaged`. README.md promises no such check, but doesn't say that it can't be relied on.
2. **A rollback still meets "the save is damaged" outside a rebuild.** It does if the newer release
   gave the row a field with a default, though `stet accept` warns of that one. It also does if the
   feed was saved while an event of a new kind waited behind a gap. The model's save then restores
   and the feed's doesn't, and README.md's words on rolling back don't mention the feed.
3. **One sender's event can stop every save.** A record that contains a list of itself is read from
   JSON up to 256 deep, but from 129 `save` fails with `TooDeep`. That happens whether the event is
   waiting, parked or in a row, and the failure names no key or number.
4. **A row that grows takes minutes,** as "keep rows small" hints. The demo's baskets are such rows.
   Adding a Text to one key's list took 10 s for 50,000 events, 41 s for 100,000 and 5 min for 200,000.
5. **A push beside a rebuild that has caught up also slows with the gaps.** With 1,000 keys parked
   and a million gaps given up on, each took 18 ms. README.md only counts the parked events. This
   belongs with the first review's bug 2.
6. **Saving takes three times the model's memory.** A process with 520 MB of rows peaked at 1.5 GB.
   README.md's line on memory doesn't mention it.
7. **A rebuild that's started without a label stops the saves,** and still does once it has taken
   over. `save` fails with `NoLabel`, and no call adds a label, so it takes another rebuild.
