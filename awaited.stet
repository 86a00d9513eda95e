// The gaps that a feed is still waiting on. Unlike those in a Gaps, they can shrink and split.
import sorted { SortedMap }
import ./batch { Number, Position }
import ./gaps { Gap, covers }

pub type Awaited { by_last: SortedMap<Int, Gap> }
  claim @by_last.is_valid()
  claim every entry in @by_last.entries() { entry.key == entry.value.last }
  claim every entry in @by_last.entries() { @has(entry.key) }
  // There's at least one number between each gap and the next.
  claim every later in @by_last.entries() {
    every earlier in @by_last.entries() {
      if earlier.key < later.key { earlier.key + 1 < later.value.first }
    }
  }

pub spec fn Awaited.has(self, number: Int) -> Bool {
  any entry in @by_last.entries() { entry.value.first <= number <= entry.key }
}

pub fn Awaited.new() -> Awaited { Awaited { by_last: SortedMap.new() } }

// Returns the gaps in order.
pub fn Awaited.list(self) -> List<Gap> {
  claim every number: Int { covers(result, number) == @has(number) }

  @by_last.values()
}

// Adds a gap that's beyond all the others.
pub fn Awaited.push(edit self, gap: Gap) {
  require (@by_last.last()?.key else -1) < gap.first - 1
  claim every each: Int {
    @has(each) == ((old self).has(each) or gap.first <= each <= gap.last)
  }

  _ = @by_last.put(gap.last, gap)
}

// Stops waiting for this number.
pub fn Awaited.fill(edit self, number: Number) {
  claim every each: Int { @has(each) == ((old self).has(each) and each != number) }

  gap = @around(number) else return
  _ = @by_last.remove(gap.last)
  if gap.first < number {
    _ = @by_last.put(number - 1, Gap { ..gap, last: number - 1 })
  }

  if number < gap.last { _ = @by_last.put(gap.last, Gap { ..gap, first: number + 1 }) }
}

// Stops waiting for the gaps that end before this position.
pub fn Awaited.forget_before(edit self, position: Position) {
  claim if not (old self).has(position) {
    every each: Int { @has(each) == ((old self).has(each) and each > position) }
  }

  while @by_last.first()?.key is some(last) and last < position {
    decreases @by_last.size
    invariant every entry in @by_last.entries() { (old @by_last).entries().has(entry) }

    _ = @by_last.pop_first()
  }
}

fn Awaited.around(self, number: Number) -> Gap? {
  claim (result is not none) == @has(number)
  claim if result is some(gap) {
    gap.first <= number <= gap.last and any entry in @by_last.entries() { entry.value == gap }
  }

  for entry in @by_last.iter().at_least(number) {
    return if entry.value.first <= number { entry.value } else { none }
  }

  none
}
