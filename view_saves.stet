// Saving one version, and restoring it. Callers' saved/ folders name PackedView and PackedBacklog
// by their module, so this has to stay a part of view, or each caller would have to confirm the
// move.
part of view

// What a save holds of a view.
internal data SavedView<Event: Owned, K: Key + Owned, Row: Owned> {
  version: Version,
  label: Text,
  position: Position,
  rows: Map<K, Row>,
  backlogs: Map<K, Backlog<Event>>,
  skipped: List<Gap>,
  first_dropped: Number?,
  may_drop: Bool,
}

// A SavedView as it's written.
internal data PackedView {
  version: Version,
  label: Text,
  position: Position,
  rows: Packed,
  backlogs: Packed,
  skipped: List<Gap>,
  first_dropped: Number?,
  may_drop: Bool,
}

data PackedBacklog { reason: Text, events: Packed }

PackedBacklog is Bytes

internal fn View.to_saved(self) -> SavedView<Event, K, Row> {
  claim @matches(result)

  SavedView {
    version: @version,
    label: @label,
    position: @position,
    rows: @folded.by_key,
    backlogs: @backlogs,
    skipped: @skipped.list,
    first_dropped: @first_dropped,
    may_drop: @may_drop,
  }
}

internal fn SavedView.pack<Event: Bytes<Anywhere> + Owned + Copy, K: Bytes<Anywhere> + Key + Owned + Copy, Row: Bytes<Anywhere> + Owned + Copy>(
  self,
) -> PackedView fails TooDeep {
  var backlogs = Map<K, PackedBacklog>()
  for key, Backlog { reason, events } in @backlogs {
    backlogs[key] = PackedBacklog { reason, events: pack_events(events.into_list()) }
  }

  PackedView {
    version: @version,
    label: @label,
    position: @position,
    rows: pack(@rows),
    backlogs: pack_parked_keys(backlogs),
    skipped: @skipped,
    first_dropped: @first_dropped,
    may_drop: @may_drop,
  }
}

internal fn PackedView.unpack<Event: Bytes<Anywhere> + Owned + Copy, K: Bytes<Anywhere> + Key + Owned + Copy, Row: Bytes<Anywhere> + Owned + Copy>(
  self,
) -> SavedView<Event, K, Row> fails Damaged {
  claim if succeeds { result.version == @version and result.position == @position }
  claim if succeeds {
    result.first_dropped == @first_dropped and result.may_drop == @may_drop
  }

  var backlogs = Map<K, Backlog<Event>>()
  for key, PackedBacklog { reason, events } in unpack_parked_keys<Map<K, PackedBacklog>>(
    @backlogs
  ) {
    backlogs[key] = Backlog { reason, events: Deque.of(unpack_events<Event>(events)) }
  }

  SavedView {
    version: @version,
    label: @label,
    position: @position,
    rows: unpack<Map<K, Row>>(@rows),
    backlogs,
    skipped: @skipped,
    first_dropped: @first_dropped,
    may_drop: @may_drop,
  }
}

// Fails if no view could have saved this. Its gaps have to be in order, apart and behind its
// position. Each backlog has to have events, in order, that no other has. And an event that's
// parked or dropped has to be one that the view has reached, and didn't skip.
internal fn View.from_saved(
  saved: SavedView<Event, K, Row>,
  take key_of: KeyOf<Event, K>,
  take fold: Fold<Event, Row>,
) -> View<Event, K, Row> fails Damaged {
  claim if succeeds { result.matches(saved) }
  claim if succeeds {
    result.is_made_with(saved.version, saved.label, old key_of, old fold)
  }

  position = saved.position
  skipped = Gaps.before(position, saved.skipped) else fail Damaged {}
  held = keys_by_number(saved.backlogs) else fail Damaged {}
  if held.any((number, _) => number > position or skipped.has(number)) { fail Damaged {} }
  if saved.first_dropped is some(first) and (first > position or skipped.has(first)) {
    fail Damaged {}
  }

  View {
    version: saved.version,
    label: saved.label,
    position,
    key_of,
    folded: Rows.new(saved.rows, fold),
    backlogs: saved.backlogs,
    held,
    skipped,
    first_dropped: saved.first_dropped,
    may_drop: saved.may_drop,
    taken: proof_only(saved.taken_up_to(position, held)),
  }
}

// Returns the key of each of these events, or none if a backlog is empty, is out of order or shares
// a number with another.
fn keys_by_number<Event: Owned + Copy, K: Key + Owned + Copy>(
  backlogs: Map<K, Backlog<Event>>,
) -> Map<Number, K>? {
  claim if result is some(held) {
    every key, backlog in backlogs { backlog.is_listed(key, held) }
  }

  claim if result is some(held) { lists_only(held, backlogs) }

  var held = Map<Number, K>()
  for key, backlog in backlogs {
    invariant lists_only(held, backlogs)

    for at in 0..backlog.events.size {
      invariant lists_only(held, backlogs)

      held[backlog.events[at].number] = key
    }
  }

  for key, backlog in backlogs {
    if not backlog.is_sound(key, held) { return none }
  }

  held
}

fn Backlog.is_sound<Event: Owned, K: Key + Owned + Copy>(
  self,
  key: K,
  held: Map<Number, K>,
) -> Bool {
  claim if result { @is_listed(key, held) }

  for at in 0..@events.size {
    invariant is_ascending(@events.items()[..at])
    invariant every numbered in @events.items()[..at] { held.get(numbered.number) == key }

    if at > 0 and @events[at - 1].number >= @events[at].number { return false }
    if held.get(@events[at].number) != key { return false }
  }

  @events.size > 0
}

// Whether this view has just what was saved.
internal spec fn View.matches(self, saved: SavedView<Event, K, Row>) -> Bool {
  @version == saved.version
    and @label == saved.label
    and @position == saved.position
    and identical(@folded.by_key, saved.rows)
    and identical(@backlogs, saved.backlogs)
    and @skipped.list == saved.skipped
    and @first_dropped == saved.first_dropped
    and @may_drop == saved.may_drop
}

// Whether this has events, which are in order, and which `held` gives this key.
spec fn Backlog.is_listed<Event: Owned, K: Key + Owned + Copy>(
  self,
  key: K,
  held: Map<Number, K>,
) -> Bool {
  @events.size > 0
    and is_ascending(@events.items())
    and every numbered in @events.items() { held.get(numbered.number) == key }
}

spec fn lists_only<Event: Owned + Copy, K: Key + Owned + Copy>(
  held: Map<Number, K>,
  backlogs: Map<K, Backlog<Event>>,
) -> Bool {
  every number, key in held {
    backlogs.get(key) is some(backlog) and has_number(backlog.events.items(), number)
  }
}

// Returns the records that a restored view starts with, for the numbers up to `last`.
spec fn SavedView.taken_up_to<Event: Owned + Copy, K: Key + Owned + Copy, Row: Owned>(
  self,
  last: Position,
  held: Map<Number, K>,
) -> SpecMap<Int, Taken<Event, K>> {
  claim every number: Int {
    result.has(number) == (1 <= number <= last and not covers(@skipped, number))
  }

  claim every number: Number {
    if result.has(number) {
      identical(result.get(number), some(@record_of(number, held)))
    }
  }

  if last == 0 { return SpecMap<Int, Taken<Event, K>>() }
  earlier = @taken_up_to(last - 1, held)
  if covers(@skipped, last) { earlier } else { earlier.with_entry(last, @record_of(last, held)) }
}

spec fn SavedView.record_of<Event: Owned + Copy, K: Key + Owned + Copy, Row: Owned>(
  self,
  number: Number,
  held: Map<Number, K>,
) -> Taken<Event, K> {
  Taken {
    event: @parked_event(number, held),
    key: held.get(number),
    is_dropped: @first_dropped == number,
  }
}

spec fn SavedView.parked_event<Event: Owned + Copy, K: Key + Owned + Copy, Row: Owned>(
  self,
  number: Number,
  held: Map<Number, K>,
) -> Event? {
  key = held.get(number) else return none
  backlog = @backlogs.get(key) else return none
  at = backlog.events.items().find_where(each => each.number == number) else return none
  some(backlog.events.items()[at].event)
}
