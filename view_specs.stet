// The words that claims use about a version. None of this is built into a program. Some of it looks
// like the code that it checks, and is kept apart so that one slip can't change both.
part of view

// --- What became of an event ---

// Whether the write with this number is visible, for claims.
internal spec fn View.shows(self, number: Int) -> Bool {
  number <= @position and not @held.has(number) and not covers(@skipped.list, number)
}

internal spec fn View.has_skipped(self, number: Int) -> Bool { covers(@skipped.list, number) }

spec fn View.has_taken(self, number: Int, event: Event, key: K?) -> Bool {
  @taken.get(number) is some(taken)
    and identical(taken.event, some(event))
    and identical(taken.key, key)
}

// Whether the event with this number has been folded into its key's row, has no key, or was
// restored as visible.
internal spec fn View.has_folded(self, number: Int) -> Bool {
  taken = @taken.get(number) else return false
  key = taken.key else return true
  @folded.has_applied(key, number)
}

internal spec fn View.has_dropped(self, number: Int) -> Bool {
  @taken.get(number) is some(taken) and taken.is_dropped
}

// Returns the row that the fold returned for the latest event that was applied to this key.
internal spec fn View.row_of(self, key: K) -> Row? {
  row_after(@folded.start, @folded.history, key)
}

// --- How a version was made ---

internal spec fn View.is_made_with(
  self,
  version: Int,
  label: Str,
  key_of: read KeyOf<Event, K>,
  fold: read Fold<Event, Row>,
) -> Bool {
  @version == version
    and @label == label
    and identical(@key_of, key_of)
    and identical(@folded.fold, fold)
}

// Whether this is the same version as the other, but with this fold.
internal spec fn View.is_mended(
  self,
  other: View<Event, K, Row>,
  fold: read Fold<Event, Row>,
) -> Bool {
  @is_made_with(other.version, other.label, other.key_of, fold) and @may_drop == other.may_drop
}

// Whether this is the same version as the other, with the same label, functions and permission.
internal spec fn View.is_made_like(self, other: View<Event, K, Row>) -> Bool {
  @is_mended(other, other.folded.fold)
}

// Whether this view has no rows, and has dealt with no number.
internal spec fn View.is_blank(self) -> Bool { @position == 0 and @folded.by_key.is_empty() }

internal spec fn View.is_allowed_to_drop(self) -> Bool { @may_drop }

// Whether this is the other view, with permission to drop events and no other change.
internal spec fn View.is_permitted(self, other: View<Event, K, Row>) -> Bool {
  identical(self, View { ..other, may_drop: true })
}

// --- What a batch changed ---

// Whether this view has taken each of the batch's events that's beyond `after`.
internal spec fn View.has_taken_batch(self, batch: Batch<Event>, after: Int) -> Bool {
  every numbered in batch.events {
    if numbered.number > after {
      @taken.get(numbered.number) is some(taken) and identical(taken.event, some(numbered.event))
    }
  }
}

// Whether this view has taken just the batch's new numbers, and left the earlier ones as they were.
internal spec fn View.has_advanced(
  self,
  batch: Batch<Event>,
  earlier: View<Event, K, Row>,
) -> Bool {
  @position == max(earlier.position, batch.end())
    and (every number in 1..=earlier.position {
      @shows(number) == earlier.shows(number)
        and @taken.has(number) == earlier.taken.has(number)
        and @wrongly_drops(number) == earlier.wrongly_drops(number)
    })
    and (every each in batch.events { each.number <= earlier.position or @taken.has(each.number) })
    and every number: Int {
      if number > earlier.position and @taken.has(number) { has_number(batch.events, number) }
    }
}

// --- What a retry or a push changed ---

spec fn View.keeps_held_of(self, earlier: View<Event, K, Row>) -> Bool {
  every number, key in earlier.held { @held.get(number) == key or @folded.has_applied(key, number) }
}

// Whether this view has parked or skipped nothing since, and has applied no others than these.
internal spec fn View.unparks_only(self, numbers: [Number], earlier: View<Event, K, Row>) -> Bool {
  @position == earlier.position
    and identical(@skipped, earlier.skipped)
    and (every number, _ in @held { earlier.held.has(number) })
    and every number, _ in earlier.held { @held.has(number) or numbers.has(number) }
}

spec fn View.changes_only(self, key: K, earlier: View<Event, K, Row>) -> Bool {
  @is_made_like(earlier) and every other: K {
    other == key
      or (identical(@backlogs.get(other), earlier.backlogs.get(other))
        and identical(@folded.by_key.get(other), earlier.folded.by_key.get(other)))
  }
}

// Whether this is the earlier view, with no more changed than a push of this write may change.
internal spec fn View.is_pushed(
  self,
  earlier: View<Event, K, Row>,
  number: Number,
  fold: read Fold<Event, Row>,
) -> Bool {
  key = earlier.held.get(number) else return identical(self, earlier)
  @changes_only(key, earlier)
    and @position == earlier.position
    and earlier.folded.history.is_prefix_of(@folded.history)
    and (@shows(number) or (identical(@folded, earlier.folded) and identical(@held, earlier.held)))
    and every past in @folded.history[earlier.folded.history.size..] {
      identical(past.fold, if past.number == number { fold } else { @folded.fold })
    }
}

// Whether a key is parked on this very write, and this fold accepts it. Only claims call this, but
// it isn't a spec function, since those have to return and a user's fold may not.
internal fn View.can_push(self, number: Number, fold: read Fold<Event, Row>) -> Bool {
  key = @held.get(number) else return false
  backlog = @backlogs.get(key) else return false
  if backlog.events[0].number != number { return false }
  _ = fold(@folded.by_key.get(key), backlog.events[0].event) catch _ { return false }
  true
}

// --- How a rebuild compares with the live version ---

// Whether the other view shows this write and this one doesn't, or has taken it and this one
// hasn't.
spec fn View.lacks(self, other: View<Event, K, Row>, number: Int) -> Bool {
  (other.shows(number) and not @shows(number))
    or (other.taken.has(number) and not @taken.has(number))
}

internal spec fn View.has_all_of(self, other: View<Event, K, Row>) -> Bool {
  every number: Number { not @lacks(other, number) }
}

spec fn View.wrongly_drops(self, number: Int) -> Bool { @has_dropped(number) and not @may_drop }

internal spec fn View.drops_only_if_allowed(self) -> Bool {
  every number: Number { not @wrongly_drops(number) }
}

internal spec fn View.first_lacks(self, other: View<Event, K, Row>, first: Int) -> Bool {
  (@lacks(other, first) or @wrongly_drops(first))
    and every number in 1..first { not @lacks(other, number) and not @wrongly_drops(number) }
}
