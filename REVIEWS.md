# Reviews

## 2027-01-07, at a4fe4b6

### What was tried
All of it from programs that add the package, as a user's would.
- 20,000 random histories of 200 steps, with gaps, late events, rebuilds, retries, pushes and restores
  from saves that don't match. No event was applied twice or out of order, no visible write went away
  without a restore, every skipped number had been reported, and no write went through twice.
- Saves of odd keys, rows and events: optionals, empty records, empty and non-ASCII text, NULs,
  tuples, the extreme Ints, and trees on each side of the depth limit. Only bug 1 failed.
- A second release that upgrades its events and rows, both parked and waiting.
- The times for a fold that holds a table of 200,000 prices, and for pushes beside a rebuild (bug 2).
- The README's three examples, and the gaps that are listed below.

### Bugs

**1. A save can succeed, and then be refused as damaged.** This takes unusual data, but the whole
save is lost, and nothing says so until the restart.
- Input: events and rows are `data Hook is Bytes { body: json.Tree }`, and the fold puts the event's
  body inside a list: `Hook { body: :list([hook.body]) }`. Event 1's body is
  `json.try_decode<json.Tree>("[".repeat(100) + "]".repeat(100))`, which a sender could supply. Apply
  it, save the model, and restore those bytes with the same types and label.
- Right answer: the model restores, or else `save` fails with `TooDeep`, so that the caller keeps its
  last good save. README.md promises that failure for a value that's "nested too deeply to be read
  back", and keeps `Damaged` for bytes that were changed or don't read as the caller's types.
- What it did: `save` returned 254 bytes, and `restore` failed with "the save is damaged". A feed does
  the same if a waiting event holds that wrapped body. With 99 in place of 100, both restore.

**2. Pushing many writes takes minutes once a rebuild has caught up.**
- Input: the ticket's case 6, and then its case 5. Each of n accounts is parked on its only event, and
  each write is pushed in version 1. A rebuild with the strict fold is replayed the log, and each write
  is pushed again in version 2, as README.md says to do for an exception.
- Right answer: a second or so. The same pushes in version 1 take 17 ms for 100,000.
- What it did: the rebuild took over, but the time grew with the square of n. It was 2.3 s for
  25,000, 10 s for 50,000, about a minute for 100,000 and 5 min 21 s for 200,000.
- The live version suffers too. With one write pushed and a rebuild blocked on it, pushing the other
  99,999 in version 1 took 2 minutes.
- So do a few pushes, if the keys are busy. With 1,000 accounts parked on 1,000 events each, pushing
  each account's first write in the rebuild took 30 s, against under 1 ms in version 1.
- README.md gives a cost for each push, and case 6's limit is for a model with no rebuild. But the
  README's advice is to retry with a laxer fold, which lets the unapproved writes through too. That's
  just what the ticket asked to avoid.

### Known gaps, for the owner to decide
README.md or NOTES.md gives each of the first six, and each was seen to happen.
1. **A rebuild can undo a push without warning.** Cy's 900 is voided by a push, as in case 3. A later
   rebuild that allows an overdraft takes over with no blocker and nothing in its report, and cy then
   has -900. Should a rebuild be held back by a write that was pushed in the live version?
2. **A restore from before a push parks the write again,** though readers had seen it as visible.
3. **A write that's parked behind an earlier one of its key can't be pushed** (NOTES.md's question).
4. **One wild number stops the log.** After events 1 and 2^63 - 1 and the wait, events 2 to 4 are all
   late and skipped. Saves keep that state, so a restart doesn't mend it.
5. **A gap can hold up every key for far longer than the patience of 5 s.** After one call with a time
   that's a day ahead, it waits a day. A feed that's restored every 4 s never gives up on it.
6. **A feed that's restored from an older save than its model can hide a skipped write.** The model
   skipped 1, and the restored feed then releases 1. Ann has 100 and not 600, and the write is in none
   of `gaps`, `late` or `gaps_given_up()`. Only `visibility(1)` and the old process's report show it.
7. **Upgrading a saved record takes a step that README.md doesn't give.** With `version = 2` and an
   `upgrade` on a row or an event, `stet accept` and `stet release` stop with `old-bytes`. After
   `stet accept` with `TYPE:same` for each, the old saves were upgraded correctly.
