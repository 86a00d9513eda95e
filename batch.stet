// What a feed hands to its models: a stretch of the log, in order.

// An event's place in the log. The first event is number 1.
pub type Number = Int where it >= 1

// How far into the log something has got: the last number that it has dealt with, or 0 at first.
pub type Position = Int where it >= 0

pub data Numbered<Event: Owned> { number: Number, event: Event }

// The events that follow the position `after`, in order of number.
pub type Batch<Event: Owned> {
  pub readonly after: Position,
  pub readonly events: List<Numbered<Event>>,
}
  claim every numbered in @events { numbered.number > @after }
  claim is_ascending(@events)

internal fn Batch.new(after: Position) -> Batch<Event> { Batch { after, events: [] } }

// Returns the position at which this batch ends.
pub fn Batch.end(self) -> Position {
  claim every numbered in @events { numbered.number <= result }
  claim if @events.is_empty() { result == @after } else { has_number(@events, result) }

  @events.last()?.number else @after
}

internal fn Batch.push(edit self, take numbered: Numbered<Event>) {
  require numbered.number > @end()

  @events.push(numbered)
}

pub spec fn has_number<Event: Owned>(events: [Numbered<Event>], number: Int) -> Bool {
  any numbered in events { numbered.number == number }
}

// Whether this is one of the events, with no other before it that has its number.
pub spec fn is_first_in<Event: Owned>(
  events: [Numbered<Event>],
  numbered: Numbered<Event>,
) -> Bool {
  any j in 0..events.size {
    identical(events[j], numbered) and every i in 0..j { events[i].number != numbered.number }
  }
}

pub spec fn is_ascending<Event: Owned>(events: [Numbered<Event>]) -> Bool {
  every j in 0..events.size {
    every i in 0..j { events[i].number < events[j].number }
  }
}
