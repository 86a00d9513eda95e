// A blocker is an event that keeps a rebuild from taking over, though it has caught up. The rebuild
// parked it and the live version shows it, or only the rebuild skipped it, or the rebuild dropped
// it without permission.
part of view

// All of a rebuild's blockers. It takes one search of the rebuild to make, and is then kept up to
// date, so that a push needn't search again.
internal type BlockerIndex {
  // The numbers that are parked in the rebuild and visible in the live version. One that's then
  // pushed in the rebuild stays here until it's the lowest.
  parked: Heap<Number>,
  // The first number that only the rebuild skipped. From now on, both skip the same ones.
  first_skipped: Number?,
}
  claim is_heap(@parked.items(), is_lower)

fn is_lower(a: Number, b: Number) -> Bool { a < b }

internal fn BlockerIndex.find<Event: Owned + Copy, K: Key + Owned + Copy, Row: Owned + Copy>(
  next: View<Event, K, Row>,
  live: View<Event, K, Row>,
) -> BlockerIndex {
  claim result.is_up_to_date(next, live)

  parked = next.held.keys().filter(number => live.visibility(number) == :visible)
  BlockerIndex {
    parked: Heap.of(parked, is_lower),
    first_skipped: next.skipped.first_outside(live.skipped),
  }
}

// Adds those of these numbers that are parked in the rebuild and visible in the live version.
internal fn BlockerIndex.add_parked<Event: Owned + Copy, K: Key + Owned + Copy, Row: Owned + Copy>(
  edit self,
  numbers: [Number],
  next: View<Event, K, Row>,
  live: View<Event, K, Row>,
) {
  claim if (old self).misses_only(numbers, next, live) { @is_up_to_date(next, live) }

  for at, number in numbers {
    invariant every item in (old @parked).items() { @lists(item) }
    invariant every done in numbers[..at] {
      if next.held.has(done) and live.shows(done) { @lists(done) }
    }

    // The live version can't have skipped these, so there's no need to search its gaps.
    if next.held.has(number) and not live.held.has(number) { @parked.push(number, is_lower) }
  }
}

// Returns the first event that's visible in the live version and parked in the rebuild, that
// arrived there and was skipped here, or that was dropped without permission.
internal fn BlockerIndex.first<Event: Owned + Copy, K: Key + Owned + Copy, Row: Owned + Copy>(
  edit self,
  next: View<Event, K, Row>,
  live: View<Event, K, Row>,
) -> Number? {
  claim if next.position == live.position and (old self).is_up_to_date(next, live) {
    @is_up_to_date(next, live)
      and if result is some(number) {
        next.first_lacks(live, number)
      } else {
        next.has_all_of(live) and next.drops_only_if_allowed()
      }
  }

  while @parked.peek() is some(lowest) and not next.parks_visible(live, lowest) {
    decreases @parked.size

    @parked.pop(is_lower)
  }

  dropped = if next.may_drop { none } else { next.first_dropped }
  lower_of(@parked.peek(), lower_of(@first_skipped, dropped))
}

// Finds the first blocker, and keeps none.
internal fn View.first_blocker(self, live: View<Event, K, Row>) -> Number? {
  require @position == live.position
  claim if result is some(number) {
    @first_lacks(live, number)
  } else {
    @has_all_of(live) and @drops_only_if_allowed()
  }

  var index = BlockerIndex.find(self, live)
  index.first(self, live)
}

fn lower_of(a: Number?, b: Number?) -> Number? {
  if (a, b) is (some(first), some(second)) { min(first, second) } else { a else b }
}

fn View.parks_visible(self, live: View<Event, K, Row>, number: Number) -> Bool {
  claim result == (@held.has(number) and live.shows(number))

  @held.has(number) and live.visibility(number) == :visible
}

internal spec fn BlockerIndex.is_up_to_date<Event: Owned + Copy, K: Key + Owned + Copy, Row: Owned + Copy>(
  self,
  next: View<Event, K, Row>,
  live: View<Event, K, Row>,
) -> Bool {
  opaque

  @has_first_skipped(next, live) and every number, _ in next.held {
    if live.shows(number) { @lists(number) }
  }
}

// Whether this is up to date, except perhaps for these numbers.
internal spec fn BlockerIndex.misses_only<Event: Owned + Copy, K: Key + Owned + Copy, Row: Owned + Copy>(
  self,
  numbers: [Number],
  next: View<Event, K, Row>,
  live: View<Event, K, Row>,
) -> Bool {
  opaque

  @has_first_skipped(next, live) and every number, _ in next.held {
    if live.shows(number) { @lists(number) or numbers.has(number) }
  }
}

spec fn BlockerIndex.lists(self, number: Int) -> Bool {
  any item in @parked.items() { item == number }
}

spec fn BlockerIndex.has_first_skipped<Event: Owned + Copy, K: Key + Owned + Copy, Row: Owned + Copy>(
  self,
  next: View<Event, K, Row>,
  live: View<Event, K, Row>,
) -> Bool {
  (if @first_skipped is some(first) {
    next.has_skipped(first) and not live.has_skipped(first)
  } else {
    true
  })
    and every number: Int {
      if next.has_skipped(number) and not live.has_skipped(number) {
        @first_skipped is some(first) and first <= number
      }
    }
}

// A push only makes a blocker of an event that it applied.
internal proof fn BlockerIndex.after_push<Event: Owned + Copy, K: Key + Owned + Copy, Row: Owned + Copy>(
  self,
  applied: [Number],
  was_next: View<Event, K, Row>,
  was_live: View<Event, K, Row>,
  next: View<Event, K, Row>,
  live: View<Event, K, Row>,
) {
  require @is_up_to_date(was_next, was_live)
  require identical(next, was_next) or next.unparks_only(applied, was_next)
  require identical(live, was_live) or live.unparks_only(applied, was_live)
  claim @misses_only(applied, next, live)
}

// A batch that both versions take only makes blockers of its new events.
internal proof fn BlockerIndex.after_batch<Event: Owned + Copy, K: Key + Owned + Copy, Row: Owned + Copy>(
  self,
  batch: Batch<Event>,
  numbers: [Number],
  was_next: View<Event, K, Row>,
  was_live: View<Event, K, Row>,
  next: View<Event, K, Row>,
  live: View<Event, K, Row>,
) {
  require @is_up_to_date(was_next, was_live) and was_next.position == was_live.position
  require next.has_advanced(batch, was_next) and live.has_advanced(batch, was_live)
  require every each in batch.events {
    each.number <= was_live.position or numbers.has(each.number)
  }

  claim @misses_only(numbers, next, live)
}
