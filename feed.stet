// Puts the events of one log in order, for any number of models, and decides when to give up on a
// gap. Deciding that here means that each gap is waited on and reported once, for all the models.
import sorted { SortedMap }
import ./batch { Batch, Number, Numbered, Position, has_number, is_first_in }
import ./gaps { Gap, Gaps, covers }

pub type Feed<Event: Owned + Copy> {
  // How long a gap is waited on, from when the first event beyond it arrives.
  pub readonly patience: Duration,
  // Every number up to this one has been released or given up on.
  pub readonly position: Position = 0,
  // The highest number that has arrived.
  pub readonly highest: Position = 0,
  // The events that came ahead of their turn.
  waiting: SortedMap<Int, Event> = SortedMap.new(),
  // Each rise of `highest` that's still ahead of `position`, oldest first.
  sightings: Deque<Sighting> = Deque(),
  given_up: Gaps = Gaps.new(),
}
  claim @waiting.is_valid()
  claim every entry in @waiting.entries() { entry.key > @position }
  claim every gap in @given_up.list { gap.last < @position }

// Every gap below `highest` has been known of since the time `at`, or longer.
data Sighting { highest: Position, at: MonotonicTime }

pub data Received<Event: Owned> {
  // The events whose turn has come. Apply this to each model.
  batch: Batch<Event>,
  // The gaps that this call gave up on, in order.
  gaps: List<Gap>,
  // The events that came after their gap was given up on, and so weren't released.
  late: List<Number>,
}

// A replay lacked this event, which the feed had released.
pub data Missing { number: Number }

pub Missing is Shown {
  fn text(self) -> Text { "event {@number} is missing from the replay" }
}

pub fn Feed.new(patience: Duration) -> Feed<Event> { Feed { patience } }

// Takes events in any order, and releases those whose turn has come. A repeated number is ignored.
// Gaps are only given up on here, so call it from time to time even if there are no events.
pub fn Feed.receive(edit self, events: [Numbered<Event>], now: MonotonicTime) -> Received<Event> {
  // Each batch carries on from the last.
  claim result.batch.after == old @position and result.batch.end() == @position

  // Each number that the feed moves past is either released or reported, and never both.
  claim every number: Int {
    covers(result.gaps, number)
      == (old @position < number <= @position and not has_number(result.batch.events, number))
  }

  claim @given_up.list == old @given_up.list + result.gaps

  // A gap is given up on only if an event beyond it was sighted at least `patience` ago.
  claim every gap in result.gaps {
    @patience <= 0s or any sighting in (old @sightings).items() {
      sighting.highest > gap.last and now - sighting.at >= @patience
    }
  }

  claim every sighting in @sightings.items() {
    (old @sightings).items().has(sighting)
      or (sighting.at == now and has_number(events, sighting.highest))
  }

  // No event that came in time is dropped, or kept waiting once its turn has come.
  claim every entry in @waiting.entries() { entry.key > @position + 1 }
  claim every number: Int {
    if number > old @position and (has_number(events, number) or (old @waiting).has(number)) {
      has_number(result.batch.events, number) or @waiting.has(number)
    }
  }

  // Each number keeps the first event that came with it, while it waits and when it's released.
  claim every numbered in result.batch.events { (old self).would_keep(events, numbered) }
  claim every entry in @waiting.entries() {
    (old self).would_keep(events, Numbered { number: entry.key, event: entry.value })
  }

  // Every event that comes after its gap was given up on is reported, and no other is.
  claim result.late
    == events.map(each => each.number).filter(number => covers(old @given_up.list, number))

  late = events.map(each => each.number).filter(number => @given_up.has(number))

  // The new events go in first, so that a gap which they fill isn't given up on.
  @hold(events, now)
  overdue = @overdue_below(now)

  var batch = Batch<Event>.new(@position), gaps = List<Gap>()
  while @waiting.first()?.key is some(number) {
    decreases @waiting.size
    invariant batch.end() == @position
    invariant every gap in gaps { gap.last < overdue }

    if Gap.between(@position, number) is some(gap) {
      if number > overdue { break }
      @given_up.push(gap)
      gaps.push(gap)
    }

    entry = @waiting.pop_first() else panic("the first entry was just seen")
    batch.push(Numbered { number, event: entry.value })
    @position = number
  }

  while @sightings.first() is some(oldest) and oldest.highest <= @position {
    @sightings.pop_front()
  }

  Received { batch, gaps, late }
}

// Makes a batch for a model that's behind, from a page of the events that follow `after` in the
// caller's store. It includes any that came late, and leaves out those that the feed hasn't
// reached. It fails if the page skips an event that was released, which the model would then lack
// for good.
pub fn Feed.replay(self, after: Position, events: [Numbered<Event>]) -> Batch<Event> fails Missing {
  // A replay leaves out no number but those that were given up on, and so were reported.
  claim if succeeds {
    every number: Int {
      if after < number <= result.end() {
        has_number(result.events, number) or covers(@given_up.list, number)
      }
    }
  }

  // It has every number of the page that's in range, each with the first event that has it.
  claim if succeeds {
    every numbered in events {
      if after < numbered.number <= @position { has_number(result.events, numbered.number) }
    }
  }

  claim if succeeds {
    every numbered in result.events { is_first_in(events, numbered) }
  }

  claim if succeeds { result.after == after }
  claim if succeeds and after < @position { after < result.end() <= @position }

  var batch = Batch<Event>.new(after)
  if after >= @position { return batch }

  page = events.sorted_by(each => each.number)
  spec in_order = page
  prove every j in 0..page.size {
    if j == 0 or page[j - 1].number != page[j].number { is_first_in(events, page[j]) }
  }

  for at, numbered in take page {
    invariant batch.after == after
    invariant every done in in_order[..at] {
      if after < done.number <= @position { has_number(batch.events, done.number) }
    }

    invariant batch.end() == after or has_number(in_order[..at], batch.end())
    invariant every kept in batch.events { is_first_in(events, kept) }

    if not (batch.end() < numbered.number <= @position) { continue }
    expected = @first_released_after(batch.end())
    if numbered.number > expected { fail Missing { number: expected } }
    batch.push(numbered)
  }

  // An empty batch would have the caller ask for the same page forever.
  if batch.events.is_empty() { fail Missing { number: @first_released_after(after) } }
  batch
}

// Returns the gaps that are still being waited on, in order.
pub fn Feed.open_gaps(self) -> List<Gap> {
  var gaps = List<Gap>(), previous = @position
  for (number, _) in @waiting.pairs() {
    if Gap.between(previous, number) is some(gap) { gaps.push(gap) }
    previous = number
  }

  gaps
}

// Returns every gap that has been given up on so far, in order.
pub fn Feed.gaps_given_up(self) -> [Gap] { @given_up.list }

fn Feed.hold(edit self, events: [Numbered<Event>], now: MonotonicTime) {
  var highest = @highest
  for at, Numbered { number, event } in events {
    invariant highest == @highest or has_number(events[..at], highest)

    if number > @position and not @waiting.has(number) { _ = @waiting.put(number, event) }
    highest = max(highest, number)
  }

  if highest > @highest { @sightings.push_back(Sighting { highest, at: now }) }
  @highest = highest
}

// Returns the number below which every gap has had its full wait.
fn Feed.overdue_below(self, now: MonotonicTime) -> Position {
  claim result == 0 or any sighting in @sightings.items() {
    sighting.highest == result and now - sighting.at >= @patience
  }

  var overdue = 0
  for sighting in @sightings {
    if now - sighting.at < @patience { break }
    overdue = sighting.highest
  }

  overdue
}

fn Feed.first_released_after(self, position: Position) -> Number {
  require position < @position

  // A gap is only ever given up on to release the event that follows it.
  (@given_up.around(position + 1)?.last else position) + 1
}

// Whether this is the event that counts for its number, when these events are delivered.
spec fn Feed.would_keep(self, events: [Numbered<Event>], numbered: Numbered<Event>) -> Bool {
  match @waiting.get(numbered.number) {
    some(event) => identical(event, numbered.event)
    none => is_first_in(events, numbered)
  }
}
