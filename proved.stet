// This file is only here for its proofs, and the package's users can't import it. Generic code is
// proved for the types and functions that something gives it, so this gives it some.
import ./readmodel { Batch, Feed, Missing, Numbered, Position, Received }

pub fn receive(edit feed: Feed<Int>, events: [Numbered<Int>], now: MonotonicTime) -> Received<Int> {
  feed.receive(events, now)
}

pub fn replay(feed: Feed<Int>, after: Position, events: [Numbered<Int>]) -> Batch<Int>
    fails Missing {
  feed.replay(after, events)
}
