// Gives a feed deliveries of any size, in which events that share a number all differ. The random
// histories in against_plain.tests are too small and too tidy to show which of those is used.
import random { Rng }
import readmodel { Feed, Numbered }
import ./plain { PlainFeed }

// Most deliveries are small, and a few have hundreds of events. Each event is a random Int.
fn delivery(edit rng: Rng, lowest: Int, highest: Int) -> List<Numbered<Int>> {
  most = if rng.below(4) == 0 { 400 } else { 8 }
  List.filled_by(rng.below(most), _ => {
    Numbered { number: lowest + rng.below(highest - lowest + 1), event: rng.below(1_000_000_000) }
  })
}

fn firsts_in(events: [Numbered<Int>]) -> Map<Int, Int> {
  var firsts = Map<Int, Int>()
  for each in reverse events { firsts[each.number] = each.event }
  firsts
}

test "a feed releases the first event with each number, and reports every late one" (seed: u64) {
  var rng = random.new(seed), sent = List<Numbered<Int>>()
  patience = rng.below(3)
  var feed = Feed<Int>.new(1s * patience), plain = PlainFeed { patience }
  for second in 0..12 {
    events = delivery(edit rng, max(1, feed.position - 30), feed.position + 30)
    numbers = events.map(each => Int(each.number))
    late = numbers.filter(number => plain.given_up.has(number))
    sent.extend(events)
    firsts = firsts_in(sent)

    received = feed.receive(events, MonotonicTime.distant_past() + 1s * second)
    expect received.late == late
    expect received.batch.events
      == plain.receive(numbers, second).map(number => Numbered { number, event: firsts[number] })
  }
}

test "each gap gets just its full wait, however the times jump about" (seed: u64) {
  var rng = random.new(seed)
  patience = rng.below(6) - 1
  var feed = Feed<Int>.new(1s * patience), plain = PlainFeed { patience }
  for step in 0..30 {
    second = step + rng.below(10)
    events = delivery(edit rng, feed.position + 1, feed.highest + 5)
    received = feed.receive(events, MonotonicTime.distant_past() + 1s * second)
    expect received.batch.events.map(each => Int(each.number))
      == plain.receive(events.map(each => Int(each.number)), second)
  }
}

test "a replay has the page's first event with each number" (seed: u64) {
  var rng = random.new(seed), feed = Feed<Int>.new(0s)
  _ = feed.receive([Numbered { number: 50, event: 0 }], Clock.monotonic())
  after = rng.below(50)
  page = delivery(edit rng, 1, 60) + [Numbered<Int> { number: 50, event: 0 }]
  firsts = firsts_in(page)
  numbers = firsts.keys().filter(number => after < number <= 50).sorted()
  expect feed.replay(after, page).events
    == numbers.map(number => Numbered { number, event: firsts[number] })
}
