import ./helpers { at, events }

test "events that come in order are released at once" {
  var feed = Feed<Text>.new(5s)
  expect feed.receive(events([1, 2]), at(0s)).batch.events == events([1, 2])
  batch = feed.receive(events([3]), at(0s)).batch
  expect batch.after == 2 and batch.end() == 3 and feed.position == 3
  expect feed.sightings.is_empty()
}

test "events wait behind a gap until it fills" {
  var feed = Feed<Text>.new(5s)
  expect feed.receive(events([4, 1, 3]), at(0s)).batch.events == events([1])
  expect feed.open_gaps() == [Gap { first: 2, last: 2 }] and feed.highest == 4
  expect feed.receive(events([2]), at(1s)).batch.events == events([2, 3, 4])
  expect feed.open_gaps() == [] and feed.gaps_given_up() == []
}

test "the first event to come with a number is the one that's released" {
  var feed = Feed<Text>.new(5s)
  _ = feed.receive(events([2]), at(0s))
  repeat = Numbered<Text> { number: 2, event: "another" }
  expect feed.receive([repeat] + events([1, 1]), at(0s)).batch.events == events([1, 2])
  again = feed.receive(events([1, 2]), at(0s))
  expect again.batch.events == [] and again.late == []
}

test "a gap is given up on when its wait is over, and reported once" {
  var feed = Feed<Text>.new(5s)
  _ = feed.receive(events([1, 4]), at(0s))
  expect feed.receive([], at(4999ms)).gaps == []
  received = feed.receive([], at(5s))
  expect received.gaps == [Gap { first: 2, last: 3 }] and received.batch.events == events([4])
  expect feed.receive([], at(1h)).gaps == [] and feed.gaps_given_up() == received.gaps
}

test "each gap's wait starts when an event beyond it first arrives" {
  var feed = Feed<Text>.new(5s)
  _ = feed.receive(events([4]), at(10s))
  _ = feed.receive(events([2, 4, 6]), at(13s))
  expect feed.receive([], at(15s)).gaps == [Gap { first: 1, last: 1 }, Gap { first: 3, last: 3 }]
  expect feed.receive([], at(17s)).gaps == []
  expect feed.receive([], at(18s)).gaps == [Gap { first: 5, last: 5 }]
}

test "an event that comes with the call that would give up on it is in time" {
  var feed = Feed<Text>.new(5s)
  _ = feed.receive(events([2]), at(0s))
  received = feed.receive(events([1]), at(1h))
  expect received.gaps == [] and received.batch.events == events([1, 2])
}

test "an event that comes after its gap was given up on is reported, and not released" {
  var feed = Feed<Text>.new(0s)
  _ = feed.receive(events([1, 4]), at(0s))
  received = feed.receive(events([1, 3, 5]), at(0s))
  expect received.late == [3] and received.batch.events == events([5])
}

test "every late event is reported, however many come at once" {
  var feed = Feed<Text>.new(0s)
  _ = feed.receive(events([2001]), at(0s))
  numbers = List.filled_by(2000, at => Number(2000 - at)) + [Number(7)]
  expect feed.receive(events(numbers), at(0s)).late == numbers
}

test "a time that goes backward cuts no wait short" {
  var feed = Feed<Text>.new(5s)
  _ = feed.receive(events([2]), at(10s))
  _ = feed.receive(events([4]), at(0s))
  expect feed.receive([], at(14s)).gaps == []
}

test "a gap that's first seen by a call with a stale time still gets its full wait" {
  var feed = Feed<Text>.new(5s)
  _ = feed.receive(events([1]), at(10s))
  _ = feed.receive(events([3]), at(4s))
  expect feed.receive([], at(14999ms)).gaps == []
  expect feed.receive([], at(15s)).gaps == [Gap { first: 2, last: 2 }]
}

test "the largest number leaves one gap, and no overflow" {
  var feed = Feed<Text>.new(0s)
  largest = Int.max_value()
  expect feed.receive(events([largest]), at(0s)).gaps == [Gap { first: 1, last: largest - 1 }]
  expect feed.receive(events([7, largest]), at(0s)).late == [7]
}

// This has released 1, 2, 5 and 6, and given up on 3 and 4.
fn feed_with_gap() -> Feed<Text> {
  var feed = Feed<Text>.new(0s)
  _ = feed.receive(events([1, 2, 5, 6]), at(0s))
  feed
}

test "a replay is put in order, and keeps to what's between its start and the feed's position" {
  batch = feed_with_gap().replay(1, events([7, 6, 2, 5, 1, 2]))
  expect batch.after == 1 and batch.events == events([2, 5, 6])
  expect feed_with_gap().replay(6, events([7])).events == []
}

test "a replay uses the first of two events with the same number" {
  another = Numbered<Text> { number: 2, event: "another" }
  expect feed_with_gap().replay(0, events([2, 1]) + [another]).events == events([1, 2])
  expect feed_with_gap().replay(1, [another] + events([2])).events == [another]
}

test "a replay includes an event that came late" {
  expect feed_with_gap().replay(0, events([1, 2, 3])).events == events([1, 2, 3])
  expect feed_with_gap().replay(3, events([5])).events == events([5])
}

test "a replay that lacks a released event is refused" {
  feed = feed_with_gap()
  expect feed.replay(0, events([2, 5])) fails Missing { number: 1 }
  expect feed.replay(0, events([1, 2, 6])) fails Missing { number: 5 }
  expect feed.replay(2, []) fails Missing { number: 5 }
  expect feed.replay(5, events([7])) fails Missing { number: 6 }
}

// This has released 1, and has waited 4 s of its 5 for number 2.
fn save_with_open_gap() -> List<u8> {
  var feed = Feed<Text>.new(5s)
  _ = feed.receive(events([1, 3]), at(1000s))
  _ = feed.receive([], at(1004s))
  feed.save()
}

test "a restored feed's full wait begins at the first time that it's given" {
  start = each(0s, 1005s, 9000s)
  var feed = Feed<Text>.restore(save_with_open_gap(), 5s)
  gap = Gap { first: 2, last: 2 }
  expect feed.position == 1 and feed.highest == 3 and feed.open_gaps() == [gap]
  expect feed.receive([], at(start)).batch.events == []
  expect feed.receive([], at(start + 4s)).batch.events == []
  received = feed.receive([], at(start + 5s))
  expect received.gaps == [gap] and received.batch.events == events([3])

  feed = Feed<Text>.restore(feed.save(), 5s)
  expect feed.gaps_given_up() == [gap]
  too_late = feed.receive(events([2]), at(0s))
  expect too_late.late == [2] and too_late.gaps == [] and too_late.batch.events == []
}

test "a feed that's restored more often than its patience never gives up on a gap" {
  var feed = Feed<Text>.new(5s)
  _ = feed.receive(events([2]), at(0s))
  for restart in 0..10 {
    feed = Feed<Text>.restore(feed.save(), 5s)
    expect feed.receive([], at(4s * restart)).gaps == []
    expect feed.receive([], at(4s * restart + 4s)).gaps == []
  }

  expect feed.gaps_given_up() == []
  received = feed.receive([], at(4s * 9 + 5s))
  expect received.gaps == [Gap { first: 1, last: 1 }] and received.batch.events == events([2])
}

test "a gap that opens after a restore has a wait of its own" {
  var feed = Feed<Text>.restore(save_with_open_gap(), 5s)
  _ = feed.receive(events([5]), at(10s))
  _ = feed.receive(events([7]), at(12s))
  expect feed.receive([], at(15s)).batch.events == events([3, 5])
  expect feed.receive([], at(17s)).batch.events == events([7])
}

test "a restored feed has the patience that it's given, and gives up on nothing by itself" {
  var feed = Feed<Text>.restore(save_with_open_gap(), 0s)
  expect feed.patience == 0s and feed.gaps_given_up() == []
  expect feed.save() == save_with_open_gap()
  expect feed.receive([], at(0s)).gaps == [Gap { first: 2, last: 2 }]
}

test "a save that no feed could have made is refused, though its checksum matches" {
  saved = each(
    SavedFeed<Text> { position: 3, waiting: events([3]), given_up: [] },
    SavedFeed<Text> { position: 3, waiting: [], given_up: [Gap { first: 2, last: 3 }] },
  )

  expect Feed<Text>.restore(seal(:feed, saved.pack()), 5s) fails Damaged {}
}
