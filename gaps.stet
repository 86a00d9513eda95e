// Runs of numbers for which no event came. A run of any length takes the same memory.
import bytes { Bytes }
import ./batch { Number, Position }

// The numbers from `first` to `last`, both included.
pub data Gap { first: Number, last: Number } where first <= last

pub Gap is Bytes

pub Gap is Shown {
  fn text(self) -> Text {
    if @first == @last { "{@first}" } else { "{@first} to {@last}" }
  }
}

// Returns the numbers that are left out by going straight from `position` to `next`, if any are.
internal fn Gap.between(position: Position, next: Number) -> Gap? {
  if next - 1 > position { Gap { first: position + 1, last: next - 1 } } else { none }
}

// Gaps in ascending order, with at least one number between each and the next.
pub type Gaps { pub readonly list: List<Gap> }
  claim every j in 0..@list.size {
    every i in 0..j { @list[i].last + 1 < @list[j].first }
  }

pub spec fn covers(gaps: [Gap], number: Int) -> Bool {
  any gap in gaps { gap.first <= number <= gap.last }
}

pub fn Gaps.new() -> Gaps { Gaps { list: [] } }

// Returns none unless these gaps could be those of something that has reached this position.
pub fn Gaps.before(position: Position, list: [Gap]) -> Gaps? {
  claim (result is not none) == are_apart_before(position, list)
  claim if result is some(gaps) { gaps.list == list }

  var gaps = Gaps.new()
  for gap in list {
    if gap.last >= position { return none }
    if gaps.list.last() is some(previous) and previous.last >= gap.first - 1 { return none }
    gaps.push(gap)
  }

  gaps
}

pub spec fn are_apart_before(position: Int, gaps: [Gap]) -> Bool {
  every j in 0..gaps.size {
    gaps[j].last < position and every i in 0..j { gaps[i].last + 1 < gaps[j].first }
  }
}

pub fn Gaps.push(edit self, gap: Gap) {
  require @list.is_empty() or @list[@list.size - 1].last < gap.first - 1

  @list.push(gap)
}

// Returns the gap that this number is in.
pub fn Gaps.around(self, number: Int) -> Gap? {
  claim (result is not none) == covers(@list, number)
  claim if result is some(gap) { @list.has(gap) and gap.first <= number <= gap.last }

  gap = try @list.get(@list.partition_point(each => each.last < number))
  if gap.first <= number { gap } else { none }
}

pub fn Gaps.has(self, number: Int) -> Bool {
  claim result == covers(@list, number)

  @around(number) is not none
}

// Returns the lowest number that's in these gaps and not in the others.
pub fn Gaps.first_outside(self, others: Gaps) -> Number? {
  claim if result is some(first) { covers(@list, first) and not covers(others.list, first) }
  claim every number: Int {
    if covers(@list, number) and not covers(others.list, number) {
      result is some(first) and first <= number
    }
  }

  for gap in @list {
    other = others.around(gap.first) else return gap.first
    if other.last < gap.last { return other.last + 1 }
  }

  none
}
