// Runs a million events through each of the package's hard cases, and prints how long each took.
import readmodel { Feed, Model, Numbered, Rejected }

const log_size = 1_000_000
const page_size = 50

// A case takes well under a second, and one with a quadratic step takes most of a minute or more.
const time_limit = 15s

type Counts = Model<Int, Int, Int>

fn key_of(event: Int, key_count: Int) -> Int? { event % key_count }

fn count_all_but(count: Int?, event: Int, rejected: Int) -> Int? {
  if event == rejected { fail Rejected { reason: "unlucky" } }
  (count else 0) + 1
}

fn events(first: Int, step: Int) -> List<Numbered<Int>> {
  List.filled_by(log_size, at => Numbered { number: first + at * step, event: first + at * step })
}

// Makes the calls that a service might on each poll. They have to be quick, however many events are
// applied, waiting or parked.
fn look_at(feed: Feed<Int>, counts: Counts) {
  is_sound = feed.gaps_given_up().size <= feed.position
    and counts.replay_position() <= feed.position
    and (feed.position == 0 or counts.is_visible(feed.position))
    and (counts.get(1) else 0) <= feed.position
    and not counts.live.is_parked(1)
    and (counts.next?.parked().size else 0) <= 1
  if not is_sound { panic("a reader got a wrong answer") }
}

fn feed_pages(edit feed: Feed<Int>, edit counts: Counts, log: [Numbered<Int>]) {
  var has_many_gaps = false
  for page in log.chunks(page_size) {
    _ = counts.apply(feed.receive(page, Clock.monotonic()).batch)
    look_at(feed, counts)

    // A long list can't be quick, so this one is only asked for while it's short.
    if not has_many_gaps { has_many_gaps = feed.open_gaps().size > page_size }
  }
}

fn replay_pages(feed: Feed<Int>, edit counts: Counts, log: [Numbered<Int>]) {
  for page in log.chunks(page_size) {
    _ = counts.apply(feed.replay(counts.replay_position(), page))
    look_at(feed, counts)
  }
}

fn timed<E>(title: Str, work: fn(edit Feed<Int>, edit Counts) fails E) {
  var feed = Feed<Int>.new(1h), counts = Counts.new(key_of(_, 50_000), count_all_but(_, _, 0))
  start = Clock.monotonic()
  work(edit feed, edit counts)
  elapsed = Clock.monotonic() - start
  Console.print("{title}: {elapsed.ms()} ms")
  if elapsed > time_limit { panic("{title}: it took {elapsed}") }
  if counts.live.rows().values().sum() != log_size { panic("{title}: the counts are wrong") }
}

fn main() {
  timed("in order", (edit feed, edit counts) => feed_pages(edit feed, edit counts, events(1, 1)))
  timed(
    "backward",
    (edit feed, edit counts) => feed_pages(edit feed, edit counts, events(log_size, -1)),
  )

  timed("the first event comes last", (edit feed, edit counts) => {
    log = events(1, 1)
    feed_pages(edit feed, edit counts, log[1..])
    if feed.open_gaps().size != 1 { panic("just one gap should be open") }
    feed_pages(edit feed, edit counts, log[..1])
  })

  timed("a gap before each, then a rebuild", (edit feed, edit counts) => {
    log = events(2, 2)
    feed_pages(edit feed, edit counts, log)
    _ = counts.apply(feed.receive([], Clock.monotonic() + 1h).batch)
    counts.rebuild(key_of(_, 7), count_all_but(_, _, 0))
    replay_pages(feed, edit counts, log)
    if counts.live.version != 2 { panic("the rebuild didn't take over") }
  })

  timed("a rebuild that's blocked throughout", (edit feed, edit counts) => {
    counts.rebuild(key_of(_, 1), count_all_but(_, _, 1))
    feed_pages(edit feed, edit counts, events(1, 1))
    if not counts.retry(2, count_all_but(_, _, 0)).took_over { panic("the retry didn't take over") }
  })
}
