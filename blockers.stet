// A blocker is an event that keeps a rebuild from taking over, though it has caught up. The rebuild
// parked it and the live version shows it, or only the rebuild skipped it, or the rebuild dropped
// it without permission.
part of view

// What a model knows of its rebuild's blockers. A call that changes either version tells `update`
// what it did, and a rebuild that ends takes its Blockers with it.
internal type Blockers {
  // The lowest one. It's none while there's no rebuild, or while that's behind.
  pub readonly first: Number? = none,
  // Keeping this takes time and memory, and only pushes need it, so the first of those makes it.
  index: BlockerIndex? = none,
}

// What a call did to the versions, which says how much of the last search still holds.
internal type Change<Event: Owned> =
  // The versions were offered this batch, when the live one was at this position.
  | batch(read Batch<Event>, Position)
  // A push in either version applied the events with these numbers.
  | push([Number])
  // The rebuild was allowed to drop events.
  | permission
  // Any event may have changed, as in a retry. This is right for every call, but takes a search.
  | anything

internal fn Blockers.new() -> Blockers { Blockers {} }

// Brings this up to date after a change, and returns the first blocker. It's inline so that each
// caller only pays for its own kind of change.
internal inline fn Blockers.update<Event: Owned + Copy, K: Key + Owned + Copy, Row: Owned + Copy>(
  edit self,
  change: Change<Event>,
  rebuild: read View<Event, K, Row>?,
  live: View<Event, K, Row>,
) -> Number? {
  claim result == @first
  claim if (old self).are_right_but_for(change, rebuild, live) { @are_right(rebuild, live) }

  next = rebuild else return @first
  if next.position != live.position { return @first }

  match change {
    :batch(batch, after) => {
      if edit @index is some(index) {
        numbers = batch.events.map(each => each.number).filter(number => number > after)
        index.add_parked(numbers, next, live)
      }

      // A batch only has later events, so it can't clear a blocker or add a lower one.
      if @first is not none { return @first }
    }
    :push(applied) => if edit @index is some(index) {
      index.add_parked(applied, next, live)
    } else {
      @index = BlockerIndex.find(next, live)
    }
    :permission => {}
    :anything => @index = none
  }

  @first = if edit @index is some(index) {
    index.first(next, live)
  } else {
    next.first_blocker(live)
  }

  @first
}

// All of a rebuild's blockers. It takes one search of the rebuild to make, and is then kept up to
// date, so that a push needn't search again.
type BlockerIndex {
  // The numbers that are parked in the rebuild and visible in the live version. One that's then
  // pushed in the rebuild stays here until it's the lowest.
  parked: Heap<Number>,
  // The first number that only the rebuild skipped. From now on, both skip the same ones.
  first_skipped: Number?,
}
  claim is_heap(@parked.items(), is_lower)

fn is_lower(a: Number, b: Number) -> Bool { a < b }

fn BlockerIndex.find<Event: Owned + Copy, K: Key + Owned + Copy, Row: Owned + Copy>(
  next: View<Event, K, Row>,
  live: View<Event, K, Row>,
) -> BlockerIndex {
  claim result.is_up_to_date(next, live)

  parked = next.held.keys().filter(number => live.visibility(number) == :visible)
  BlockerIndex {
    parked: Heap.of(parked, is_lower),
    first_skipped: next.skipped.first_outside(live.skipped),
  }
}

// Adds those of these numbers that are parked in the rebuild and visible in the live version.
fn BlockerIndex.add_parked<Event: Owned + Copy, K: Key + Owned + Copy, Row: Owned + Copy>(
  edit self,
  numbers: [Number],
  next: View<Event, K, Row>,
  live: View<Event, K, Row>,
) {
  claim every item in (old @parked).items() { @lists(item) }
  claim every number in numbers {
    if next.held.has(number) and live.shows(number) { @lists(number) }
  }

  for at, number in numbers {
    invariant every item in (old @parked).items() { @lists(item) }
    invariant every done in numbers[..at] {
      if next.held.has(done) and live.shows(done) { @lists(done) }
    }

    // The live version can't have skipped these, so there's no need to search its gaps.
    if next.held.has(number) and not live.held.has(number) { @parked.push(number, is_lower) }
  }
}

// Returns the first event that's visible in the live version and parked in the rebuild, that
// arrived there and was skipped here, or that was dropped without permission.
fn BlockerIndex.first<Event: Owned + Copy, K: Key + Owned + Copy, Row: Owned + Copy>(
  edit self,
  next: View<Event, K, Row>,
  live: View<Event, K, Row>,
) -> Number? {
  claim if next.position == live.position and (old self).is_up_to_date(next, live) {
    @is_up_to_date(next, live) and next.is_first_blocked_by(result, live)
  }

  while @parked.peek() is some(lowest) and not next.parks_visible(live, lowest) {
    decreases @parked.size

    @parked.pop(is_lower)
  }

  dropped = if next.may_drop { none } else { next.first_dropped }
  lower_of(@parked.peek(), lower_of(@first_skipped, dropped))
}

// Finds the first blocker, and keeps none.
fn View.first_blocker(self, live: View<Event, K, Row>) -> Number? {
  require @position == live.position
  claim @is_first_blocked_by(result, live)

  var index = BlockerIndex.find(self, live)
  index.first(self, live)
}

fn lower_of(a: Number?, b: Number?) -> Number? {
  if (a, b) is (some(first), some(second)) { min(first, second) } else { a else b }
}

fn View.parks_visible(self, live: View<Event, K, Row>, number: Number) -> Bool {
  claim result == (@held.has(number) and live.shows(number))

  @held.has(number) and live.visibility(number) == :visible
}

// Whether these are the blockers of this rebuild, if there is one and it has caught up.
internal spec fn Blockers.are_right<Event: Owned + Copy, K: Key + Owned + Copy, Row: Owned + Copy>(
  self,
  rebuild: read View<Event, K, Row>?,
  live: View<Event, K, Row>,
) -> Bool {
  if rebuild is some(next) and next.position == live.position {
    next.is_first_blocked_by(@first, live)
      and if @index is some(index) { index.is_up_to_date(next, live) }
  } else {
    @first is none and @index is none
  }
}

// Whether all that `update` keeps after this change is still right.
internal spec fn Blockers.are_right_but_for<Event: Owned + Copy, K: Key + Owned + Copy, Row: Owned + Copy>(
  self,
  change: Change<Event>,
  rebuild: read View<Event, K, Row>?,
  live: View<Event, K, Row>,
) -> Bool {
  if rebuild is some(next) and next.position == live.position {
    (if change is :batch(_, _) and @first is some(first) { next.first_lacks(live, first) })
      and if change is not :anything and @index is some(index) {
        index.misses_only(change, next, live)
      }
  } else {
    @first is none and @index is none
  }
}

// Whether this rebuild's first blocker is `first`, or for none, whether it could take over.
spec fn View.is_first_blocked_by(self, first: Number?, live: View<Event, K, Row>) -> Bool {
  if first is some(number) {
    @first_lacks(live, number)
  } else {
    @has_all_of(live) and @drops_only_if_allowed()
  }
}

spec fn BlockerIndex.is_up_to_date<Event: Owned + Copy, K: Key + Owned + Copy, Row: Owned + Copy>(
  self,
  next: View<Event, K, Row>,
  live: View<Event, K, Row>,
) -> Bool {
  @has_first_skipped(next, live) and every number, _ in next.held {
    if live.shows(number) { @lists(number) }
  }
}

// Whether this is up to date, except perhaps for the events that this change touched.
spec fn BlockerIndex.misses_only<Event: Owned + Copy, K: Key + Owned + Copy, Row: Owned + Copy>(
  self,
  change: Change<Event>,
  next: View<Event, K, Row>,
  live: View<Event, K, Row>,
) -> Bool {
  @has_first_skipped(next, live) and every number, _ in next.held {
    if live.shows(number) { @lists(number) or change.touches(number) }
  }
}

spec fn Change.touches(self, number: Number) -> Bool {
  match self {
    :batch(batch, after) => number > after and has_number(batch.events, number)
    :push(applied) => applied.has(number)
    :permission => false
    :anything => true
  }
}

spec fn BlockerIndex.lists(self, number: Int) -> Bool {
  any item in @parked.items() { item == number }
}

spec fn BlockerIndex.has_first_skipped<Event: Owned + Copy, K: Key + Owned + Copy, Row: Owned + Copy>(
  self,
  next: View<Event, K, Row>,
  live: View<Event, K, Row>,
) -> Bool {
  (if @first_skipped is some(first) {
    next.has_skipped(first) and not live.has_skipped(first)
  } else {
    true
  })
    and every number: Int {
      if next.has_skipped(number) and not live.has_skipped(number) {
        @first_skipped is some(first) and first <= number
      }
    }
}

// A batch leaves the first blocker where it was, and only makes blockers of its new events. Without
// this lemma, the proof of `Model.apply` takes a long search.
internal proof fn Blockers.outlast_batch<Event: Owned + Copy, K: Key + Owned + Copy, Row: Owned + Copy>(
  self,
  batch: Batch<Event>,
  was_rebuild: read View<Event, K, Row>?,
  was_live: View<Event, K, Row>,
  rebuild: read View<Event, K, Row>?,
  live: View<Event, K, Row>,
) {
  require @are_right(was_rebuild, was_live) and live.has_advanced(batch, was_live)
  require if was_rebuild is some(was) and was.position == was_live.position {
    rebuild is some(next) and next.has_advanced(batch, was)
  }

  claim @are_right_but_for(:batch(batch, was_live.position), rebuild, live)
}
