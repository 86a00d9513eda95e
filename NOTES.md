# Notes

## Rules that must always hold
1. A model applies an event at most once, and each key's events in the order of their numbers. That
   holds however often an event is delivered or pushed, and whichever saves of one log are restored
   together.
2. A gap is given up on only after the full wait, and every such gap is reported by number. A version's
   skipped gaps have just the numbers that it calls skipped, whichever saves were restored.
3. An event that fails holds up its own key and no other, and none of that key's events is lost.
4. A write is called visible only if the model has applied it, and from then on it stays visible,
   in that model and in any that's restored from a later save of it.
5. A rebuild takes over only when it has applied everything that the old version has, and drops no
   event unless the caller allowed that for that very version. It drops one that it has no key for,
   and that the live version applied or parked under a key. Nothing else holds it back but being
   behind, or an event that it parked or skipped.
6. A push's fold is used for that one write alone, and no other key of that version changes. The
   version keeps its fold, its label and its permission. Once the write has gone through, pushing it
   there again changes nothing.
7. Pushes take about as long with a rebuild that has caught up as without one, in any order, and the
   blocker is right after each.
8. Memory and saves grow with the rows, the gaps and the events that are waiting or parked. They don't
   grow with the length of the log, or with the events that have no key or are dropped.
9. A save that succeeds restores, given the same types and its labels, even if an earlier release of
   this package made it. A rebuild that's left out never keeps an undamaged save from restoring.
10. A version is never restored from damaged bytes, or with another label's functions.
11. Saving changes nothing. Restoring calls no key function or fold, retries nothing and never causes
    a takeover. Apart from the waits and a rebuild that's left out, a restored feed or model, given the
    same functions, answers every later call just as the saved one would have.

## Other rules
- After a feed is given a time in the future, no wait runs until the caller's clock has reached it.
  A restored feed forgets that time, so any time will do for its first call.
- An event that arrives in the very call that would give up on it is in time.
- With a patience of 0 or less, a gap is given up on at once.
- A late event is reported each time that it's delivered. A caller that only reads after the feed's
  position never delivers one, and has just the gap's report to go by.
- If a feed from an earlier save releases an event that a model skipped, it isn't reported as late.
- A replay uses the page's event for a number, even if the feed released a different one.
- A rebuild takes over only at the old version's position. An event that's parked in both doesn't
  stop it, but one that's parked in the old version and skipped in the rebuild does.
- A takeover only happens in `apply`, `retry`, a `push` of a parked write or the rebuild's
  `allow_dropping`, even if the model has no events to catch up on.
- Starting a rebuild drops any that's under way. A version's number is never used again, unless that
  version was started after the save that the model was restored from.
- A rebuild takes any batch that it has reached, so an old one that's applied again makes it skip
  that batch's gaps, even if they have filled since.
- A retry doesn't fold again the events that were already applied. That takes a rebuild.
- The reason that a push's fold gave stays the key's until that event is tried again.
- Bytes that were cut, added to or changed are refused as damaged, whichever labels are offered. So
  is a live version that doesn't read as the caller's types, even if its label isn't offered.
