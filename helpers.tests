import ./batch { Number, Numbered }

// Returns the time that's this long after the tests' start.
pub fn at(elapsed: Duration) -> MonotonicTime { MonotonicTime.distant_past() + elapsed }

pub fn events(numbers: [Number]) -> List<Numbered<Text>> {
  numbers.map(number => Numbered { number, event: "event {number}" })
}
