// Puts the events of one log in order, for any number of models.
import sorted { SortedMap }
import ./batch { Batch, Number, Numbered, Position }

pub type Feed<Event: Owned + Copy> {
  // Every number up to this one has been released.
  pub readonly position: Position = 0,
  // The events that came ahead of their turn.
  waiting: SortedMap<Int, Event> = SortedMap.new(),
}

pub fn Feed.new() -> Feed<Event> { Feed {} }

// Takes events in any order, and releases those whose turn has come. A repeated number is ignored.
pub fn Feed.receive(edit self, events: [Numbered<Event>]) -> Batch<Event> {
  for Numbered { number, event } in events {
    if number > @position and not @waiting.has(number) { _ = @waiting.put(number, event) }
  }

  var batch = Batch<Event>.new(@position)
  while @waiting.first() is some(next) and next.key - 1 == @position {
    entry = @waiting.pop_first() else panic("the first entry was just seen")
    @position = entry.key
    batch.push(Numbered { number: entry.key, event: entry.value })
  }

  batch
}
