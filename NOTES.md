# Notes

## Open questions about the spec
None.

## Rules that must always hold
1. A model never applies an event twice, however often it's delivered.
2. A model applies each key's events in the order of their numbers. So a write that's parked behind an
   earlier one of its key doesn't go through, even if it's pushed.
3. A gap is given up on only after the full wait, and every such gap is reported by number.
4. An event that fails holds up its own key and no other, and none of that key's events is lost.
5. A write is called visible only if the model has applied it, and from then on it stays visible,
   in that model and in any that's restored from a later save of it.
6. A rebuilt model takes over only when it has applied everything that the old one has.
7. A rebuild never takes over while it drops an event, unless the caller allowed that for that very
   version. It drops one that it has no key for, and that the live version applied or parked under
   a key.
8. A rebuild that drops nothing, or is allowed to, is held back only by being behind, or by an event
   that it parked or skipped.
9. Memory doesn't grow with the number of events that have no key or are dropped.
10. Apart from the waits and a rebuild that's left out, a restored feed or model, given the same
    functions, answers every later call just as the saved one would have.
11. Whichever saves of one log are restored together, a model applies no event twice or out of order.
12. A version is never restored from damaged bytes, or with another label's functions.
13. Saving changes nothing. Restoring calls no key function or fold, retries nothing and never causes
    a takeover.
14. A save grows with the rows, the gaps and the events that are waiting or parked, and not with the
    length of the log.
15. A program that never saves needs no types that can be saved.
16. A push's fold is used for that one write alone, and no other key of that version changes. The
    version keeps its fold, its label and its permission.
17. Once a write has gone through in a version, pushing it there again changes nothing.
18. A rebuild that's left out never keeps an undamaged save from restoring.
19. A save that succeeds restores, given the same types and its labels. So does every good save that
    an earlier release of this package made.
20. Pushes take about as long with a rebuild that has caught up as without one, in any order, and the
    blocker is right after each.
21. A version's skipped gaps have just the numbers that it calls skipped, whichever saves were restored.

## Other rules
- Every key waits behind a gap, since the missing event could belong to any of them.
- If two events have the same number, the first to arrive is used. In a replay, that's the first in
  the page, whatever the feed released.
- A feed goes by the latest time that it has been given, so a time that goes backward never shortens
  a wait. After a time in the future, no wait runs until the caller's clock has reached it.
- An event that arrives in the very call that would give up on it is in time.
- With a patience of 0 or less, a gap is given up on at once.
- A late event is reported each time that it's delivered. A caller that only reads after the feed's
  position never delivers one, and has just the gap's report to go by.
- A replay includes late events, so a rebuilt or newly added model can show a write that another
  model calls skipped.
- A rebuild takes over only at the old version's position. An event that's parked in both doesn't
  stop it, but one that's parked in the old version and skipped in the rebuild does.
- A takeover only happens in `apply`, `retry`, a `push` of a parked write or the rebuild's
  `allow_dropping`, even if the model has no events to catch up on.
- Starting a rebuild drops any that's under way. A version's number is never used again, even if a
  restore left that version out. Only one that was started after the save is forgotten.
- A retry doesn't fold again the events that were already applied. That takes a rebuild.
- The reason that a push's fold gave stays the key's until that event is tried again.
- A rebuild takes any batch that it has reached, so an old one that's applied again makes it skip
  that batch's gaps, even if they have filled since.
- Bytes that were cut, added to or changed are refused as damaged, whichever labels are offered. So
  is a live version that doesn't read as the caller's types, even if its label isn't offered.
- A restored feed forgets the latest time that it was given, so any time will do for its first call.
- A feed that's restored from an earlier save than a model may release an event that the model
  skipped. The model goes on calling it skipped, and it isn't reported as late.
