fn events(numbers: [Number]) -> List<Numbered<Text>> {
  numbers.map(number => Numbered { number, event: "event {number}" })
}

test "events that come in order are released at once" {
  var feed = Feed<Text>.new()
  expect feed.receive(events([1, 2])).events == events([1, 2])
  batch = feed.receive(events([3]))
  expect batch.after == 2 and batch.end() == 3 and feed.position == 3
}

test "events wait behind a gap until it fills" {
  var feed = Feed<Text>.new()
  expect feed.receive(events([4, 1, 3])).events == events([1])
  expect feed.receive(events([2])).events == events([2, 3, 4])
}

test "the first event to come with a number is the one that's released" {
  var feed = Feed<Text>.new()
  _ = feed.receive(events([2]))
  repeat = Numbered<Text> { number: 2, event: "another" }
  expect feed.receive([repeat] + events([1, 1])).events == events([1, 2])
  expect feed.receive(events([1, 2])).events == []
}
