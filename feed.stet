// Puts the events of one log in order, for any number of models, and decides when to give up on a
// gap. Deciding that here means that each gap is waited on and reported once, for all the models.
import bytes { Anywhere, Bytes }
import sorted { SortedMap }
import ./awaited { Awaited }
import ./batch { Batch, Number, Numbered, Position, has_number, is_first_in }
import ./envelope { Damaged, seal, unseal }
import ./gaps { Gap, Gaps, are_apart_before, covers }
import ./packed { Packed, pack_events, unpack_events }

pub type Feed<Event: Owned + Copy> {
  // How long a gap is waited on, from when the first event beyond it arrives.
  pub readonly patience: Duration,
  // Every number up to this one has been released or given up on.
  pub readonly position: Position = 0,
  // The highest number that has arrived.
  pub readonly highest: Position = 0,
  // The latest time that any call has given. Waits go by this, so a stale time can't shorten one.
  time: MonotonicTime = MonotonicTime.distant_past(),
  // The events that came ahead of their turn.
  waiting: SortedMap<Int, Event> = SortedMap.new(),
  // The gaps that they're waiting behind, so that listing those needn't visit every event.
  awaited: Awaited = Awaited.new(),
  // Each rise of `highest` that's still ahead of `position`, oldest first. A restored feed has
  // none until it's first given a time.
  sightings: Deque<Sighting> = Deque(),
  given_up: Gaps = Gaps.new(),
}
  claim @waiting.is_valid()
  claim every entry in @waiting.entries() { entry.key > @position }
  claim every gap in @given_up.list { gap.last < @position }
  // A sighting is of an event that's still waiting, and the latest is of the highest.
  claim every sighting in @sightings.items() { @waiting.has(sighting.highest) }
  claim is_rising(@sightings.items())
  claim every sighting in @sightings.items() { sighting.at <= @time }
  claim if @sightings.last() is some(latest) { latest.highest == @highest }
  claim @highest == @position or @waiting.has(@highest)
  claim every entry in @waiting.entries() { entry.key <= @highest }
  claim every number: Int {
    @awaited.has(number) == (@position < number < @highest and not @waiting.has(number))
  }
  claim every method { @patience == old @patience }

// Every gap below `highest` has been known of since the time `at`, or longer.
data Sighting { highest: Position, at: MonotonicTime }

// What a save holds. The highest number and the open gaps follow from the waiting events.
data SavedFeed<Event: Owned> {
  position: Position,
  waiting: List<Numbered<Event>>,
  given_up: List<Gap>,
}

// A SavedFeed as it's written.
data PackedFeed { position: Position, waiting: Packed, given_up: List<Gap> }

PackedFeed is Bytes

pub data Received<Event: Owned> {
  // The events whose turn has come. Apply this to each model.
  batch: Batch<Event>,
  // The gaps that this call gave up on, in order.
  gaps: List<Gap>,
  // The events that came after their gap was given up on, and so weren't released.
  late: List<Number>,
}

// A replay lacked this event, which the feed had released.
pub data Missing { number: Number }

pub Missing is Shown {
  fn text(self) -> Text { "event {@number} is missing from the replay" }
}

pub fn Feed.new(patience: Duration) -> Feed<Event> {
  claim result.patience == patience and result.position == 0 and result.highest == 0

  Feed { patience }
}

// Returns bytes for `restore`. It only fails for a waiting event that can't be read back, which is
// usually because it's nested too deeply.
pub fn Feed.save<Event: Bytes<Anywhere> + Owned + Copy>(self) -> List<u8> fails TooDeep {
  seal(:feed, @to_saved().pack())
}

// Makes a feed that carries on from a save. Each open gap's full wait begins at the first time that
// it's given.
pub fn Feed.restore<Event: Bytes<Anywhere> + Owned + Copy>(
  save: [u8],
  patience: Duration,
) -> Feed<Event> fails Damaged {
  claim if succeeds { result.patience == patience and result.knows_no_time() }

  Feed.from_saved(unseal<PackedFeed>(:feed, save).unpack<Event>(), patience)
}

// Takes events in any order, and releases those whose turn has come. A repeated number is ignored.
// Gaps are only given up on here, so call it from time to time even if there are no events.
pub fn Feed.receive(edit self, events: [Numbered<Event>], now: MonotonicTime) -> Received<Event> {
  // Each batch carries on from the last.
  claim result.batch.after == old @position and result.batch.end() == @position

  // Each number that the feed moves past is either released or reported, and never both.
  claim every number: Int {
    covers(result.gaps, number)
      == (old @position < number <= @position and not has_number(result.batch.events, number))
  }

  claim @given_up.list == old @given_up.list + result.gaps
  claim @time == max(old @time, now)

  // A gap is given up on only if an event beyond it was sighted at least `patience` ago.
  claim every gap in result.gaps {
    @patience <= 0s or any sighting in (old @sightings).items() {
      sighting.highest > gap.last and @time - sighting.at >= @patience
    }
  }

  // A wait begins when an event arrives, or in a restored feed's first call, and never earlier.
  claim every sighting in @sightings.items() {
    (old @sightings).items().has(sighting)
      or (sighting.at == @time and has_number(events, sighting.highest))
      or (sighting.at == @time and sighting.highest == old @highest > (old self).highest_sighted())
  }

  claim @highest_sighted() == @highest

  // Nor is it waited on for longer. A sighting stays until the feed has passed it, and none that's
  // left is due.
  claim every sighting in (old @sightings).items() {
    sighting.highest <= @position or @sightings.items().has(sighting)
  }

  claim every sighting in @sightings.items() { @time - sighting.at < @patience }

  claim every numbered in events { numbered.number <= @highest }
  claim @highest == old @highest or (@highest > old @highest and has_number(events, @highest))

  // No event that came in time is dropped, or kept waiting once its turn has come.
  claim every entry in @waiting.entries() { entry.key > @position + 1 }
  claim every number: Int {
    if number > old @position and (has_number(events, number) or (old @waiting).has(number)) {
      has_number(result.batch.events, number) or @waiting.has(number)
    }
  }

  // Each number keeps the first event that came with it, while it waits and when it's released.
  claim every numbered in result.batch.events { (old self).would_keep(events, numbered) }
  claim every entry in @waiting.entries() {
    (old self).would_keep(events, Numbered { number: entry.key, event: entry.value })
  }

  // Every event that comes after its gap was given up on is reported, and no other is.
  claim result.late
    == events.map(each => each.number).filter(number => covers(old @given_up.list, number))

  late = events.map(each => each.number).filter(number => @given_up.has(number))
  @time = max(@time, now)

  // The new events go in first, so that a gap which they fill isn't given up on.
  @hold(events)
  (batch, gaps) = @release(@overdue_below())
  Received { batch, gaps, late }
}

// Makes a batch for a model that's behind, from a page of the events that follow `after` in the
// caller's store. It includes any that came late, and leaves out those that the feed hasn't
// reached. It fails if the page skips an event that was released, which the model would then lack
// for good.
pub fn Feed.replay(self, after: Position, events: [Numbered<Event>]) -> Batch<Event> fails Missing {
  // A replay leaves out no number but those that were given up on, and so were reported.
  claim if succeeds {
    every number: Int {
      if after < number <= result.end() {
        has_number(result.events, number) or covers(@given_up.list, number)
      }
    }
  }

  // It has every number of the page that's in range, each with the first event that has it.
  claim if succeeds {
    every numbered in events {
      if after < numbered.number <= @position { has_number(result.events, numbered.number) }
    }
  }

  claim if succeeds {
    every numbered in result.events { is_first_in(events, numbered) }
  }

  // It's only refused for a released event that the page skips, or that an empty page owes.
  claim if fails Missing { number } {
    after < number <= @position
      and not covers(@given_up.list, number)
      and not has_number(events, number)
      and ((any later in events { number < later.number <= @position })
        or every other in events { not (after < other.number <= @position) })
  }

  claim if succeeds { result.after == after }
  claim if succeeds and after < @position { after < result.end() <= @position }

  var batch = Batch<Event>.new(after)
  if after >= @position { return batch }

  page = events.sorted_by(each => each.number)
  spec in_order = page
  prove every j in 0..page.size {
    if j == 0 or page[j - 1].number != page[j].number { is_first_in(events, page[j]) }
  }

  for at, numbered in take page {
    invariant batch.after == after
    invariant every done in in_order[..at] {
      if after < done.number <= @position { has_number(batch.events, done.number) }
    }

    invariant batch.end() == after or has_number(in_order[..at], batch.end())
    invariant every kept in batch.events { is_first_in(events, kept) }

    if not (batch.end() < numbered.number <= @position) { continue }
    expected = @first_released_after(batch.end())
    if numbered.number > expected { fail Missing { number: expected } }
    batch.push(numbered)
  }

  // An empty batch would have the caller ask for the same page forever.
  if batch.events.is_empty() { fail Missing { number: @first_released_after(after) } }
  batch
}

// Returns the gaps that are still being waited on, in order.
pub fn Feed.open_gaps(self) -> List<Gap> {
  claim every number: Int {
    covers(result, number) == (@position < number < @highest and not @waiting.has(number))
  }

  @awaited.list()
}

// Returns every gap that has been given up on so far, in order.
pub fn Feed.gaps_given_up(self) -> [Gap] { @given_up.list }

fn Feed.to_saved(self) -> SavedFeed<Event> {
  claim @matches(result) and result.is_sound()

  SavedFeed {
    position: @position,
    waiting: @waiting.iter().map((number, event) => Numbered { number, event }),
    given_up: @given_up.list,
  }
}

fn Feed.from_saved(saved: SavedFeed<Event>, patience: Duration) -> Feed<Event> fails Damaged {
  claim succeeds == saved.is_sound()
  claim if succeeds { result.matches(saved) }
  claim if succeeds { result.patience == patience and result.knows_no_time() }

  position = saved.position
  given_up = Gaps.before(position, saved.given_up) else fail Damaged {}
  if saved.waiting.any(each => each.number <= position) { fail Damaged {} }

  var feed = Feed<Event> { patience, position, highest: position, given_up }
  feed.hold(saved.waiting)

  // The first `receive` sights these events, since only it knows the time.
  feed.sightings.clear()
  feed
}

fn SavedFeed.pack<Event: Bytes<Anywhere> + Owned + Copy>(self) -> PackedFeed fails TooDeep {
  PackedFeed { position: @position, waiting: pack_events(@waiting), given_up: @given_up }
}

fn PackedFeed.unpack<Event: Bytes<Anywhere> + Owned + Copy>(self) -> SavedFeed<Event>
    fails Damaged {
  SavedFeed { position: @position, waiting: unpack_events<Event>(@waiting), given_up: @given_up }
}

fn Feed.hold(edit self, events: [Numbered<Event>]) {
  claim @position == old @position and identical(@given_up, old @given_up)
  claim every number: Int {
    @waiting.has(number)
      == ((old @waiting).has(number) or (number > @position and has_number(events, number)))
  }

  claim every entry in @waiting.entries() {
    (old self).would_keep(events, Numbered { number: entry.key, event: entry.value })
  }

  claim every numbered in events { numbered.number <= @highest }
  claim @highest == old @highest or (@highest > old @highest and has_number(events, @highest))
  claim if @highest == (old self).highest_sighted() {
    identical(@sightings, old @sightings)
  } else {
    @sightings.items() == (old @sightings).items() + [Sighting { highest: @highest, at: @time }]
  }

  sighted = @highest_sighted()
  var highest = @highest
  for at, Numbered { number, event } in events {
    invariant highest == @highest or has_number(events[..at], highest)
    invariant highest >= @highest and (highest == @position or @waiting.has(highest))
    invariant every entry in @waiting.entries() { @position < entry.key <= highest }
    invariant every each: Int {
      @awaited.has(each) == (@position < each < highest and not @waiting.has(each))
    }

    if number <= @position or @waiting.has(number) { continue }
    _ = @waiting.put(number, event)
    if number < highest {
      @awaited.fill(number)
    } else {
      if Gap.between(highest, number) is some(gap) { @awaited.push(gap) }
      highest = number
    }
  }

  if highest > sighted { @sightings.push_back(Sighting { highest, at: @time }) }
  @highest = highest
}

// Returns the number below which every gap's wait has begun.
fn Feed.highest_sighted(self) -> Position { @sightings.last()?.highest else @position }

// Releases each event whose turn has come, and gives up on the gaps that are below `overdue`.
fn Feed.release(edit self, overdue: Position) -> (Batch<Event>, List<Gap>) {
  spec released = result.0
  spec given_up = result.1

  claim released.after == old @position and released.end() == @position
  claim every number: Int {
    covers(given_up, number)
      == (old @position < number <= @position and not has_number(released.events, number))
  }

  claim @given_up.list == old @given_up.list + given_up and @highest == old @highest
  claim every gap in given_up { gap.last < overdue }
  claim every entry in @waiting.entries() { entry.key > @position + 1 and entry.key > overdue }

  // The events that were waiting are split between the batch and those that still wait.
  claim every numbered in released.events {
    identical((old @waiting).get(numbered.number), some(numbered.event))
  }

  claim every number: Int {
    if number > @position {
      identical(@waiting.get(number), (old @waiting).get(number))
    } else if (old @waiting).has(number) {
      has_number(released.events, number)
    }
  }

  // It forgets just the sightings that the feed has passed.
  claim keeps_beyond(@sightings.items(), (old @sightings).items(), @position)

  var batch = Batch<Event>.new(@position), gaps = List<Gap>()
  while @waiting.first()?.key is some(number) {
    decreases @waiting.size
    invariant batch.end() == @position
    invariant every sighting in @sightings.items() {
      sighting.highest <= @position or @waiting.has(sighting.highest)
    }

    invariant every gap in gaps { gap.last < overdue }

    // The prover can find these by itself, but that search is slow, and each importer repeats it.
    invariant @waiting.is_valid() and @position >= old @position
    invariant every entry in @waiting.entries() { @position < entry.key <= @highest }
    invariant @position == old @position or (old @waiting).has(@position)
    invariant every each: Int {
      if each > @position {
        identical(@waiting.get(each), (old @waiting).get(each))
      } else if (old @waiting).has(each) {
        has_number(batch.events, each)
      }
    }

    invariant every numbered in batch.events {
      identical((old @waiting).get(numbered.number), some(numbered.event))
    }

    invariant every each: Int {
      covers(gaps, each)
        == (old @position < each <= @position and not has_number(batch.events, each))
    }

    if Gap.between(@position, number) is some(gap) {
      if number > overdue { break }
      @given_up.push(gap)
      gaps.push(gap)
    }

    entry = @waiting.pop_first() else panic("the first entry was just seen")
    batch.push(Numbered { number, event: entry.value })
    @position = number
  }

  @awaited.forget_before(@position)
  forget_passed(edit @sightings, @position)
  (batch, gaps)
}

fn forget_passed(edit sightings: Deque<Sighting>, position: Position) {
  proved require is_rising(sightings.items())

  spec all = (old sightings).items()

  claim keeps_beyond(sightings.items(), all, position) and is_rising(sightings.items())
  claim sightings.is_empty() or sightings.last() == all.last()

  while sightings.first() is some(oldest) and oldest.highest <= position {
    decreases sightings.size

    // Only the oldest are dropped, so what's left is a tail of the list, and is still in order.
    invariant sightings.size <= all.size and sightings.items() == all[all.size - sightings.size..]

    sightings.pop_front()
  }
}

// Returns the number below which every gap has had its full wait.
fn Feed.overdue_below(self) -> Position {
  claim result == 0 or any sighting in @sightings.items() {
    sighting.highest == result and @time - sighting.at >= @patience
  }

  claim every sighting in @sightings.items() {
    sighting.highest <= result or @time - sighting.at < @patience
  }

  var overdue = 0
  for sighting in @sightings {
    if @time - sighting.at < @patience { break }
    overdue = sighting.highest
  }

  overdue
}

fn Feed.first_released_after(self, position: Position) -> Number {
  require position < @position

  // A gap is only ever given up on to release the event that follows it.
  (@given_up.around(position + 1)?.last else position) + 1
}

// Whether some feed could have saved this.
spec fn SavedFeed.is_sound(self) -> Bool {
  are_apart_before(@position, @given_up) and every each in @waiting { each.number > @position }
}

// Whether this feed has just the position, the gaps and the waiting events that were saved.
spec fn Feed.matches(self, saved: SavedFeed<Event>) -> Bool {
  @position == saved.position
    and @given_up.list == saved.given_up
    and (every each in saved.waiting { @waiting.has(each.number) })
    and every entry in @waiting.entries() {
      is_first_in(saved.waiting, Numbered { number: entry.key, event: entry.value })
    }
}

// Whether no wait has begun, and whatever time comes next will be the latest.
spec fn Feed.knows_no_time(self) -> Bool {
  @sightings.is_empty() and @time == MonotonicTime.distant_past()
}

// Whether this is the event that counts for its number, when these events are delivered.
spec fn Feed.would_keep(self, events: [Numbered<Event>], numbered: Numbered<Event>) -> Bool {
  match @waiting.get(numbered.number) {
    some(event) => identical(event, numbered.event)
    none => is_first_in(events, numbered)
  }
}

spec fn is_rising(sightings: [Sighting]) -> Bool {
  every j in 0..sightings.size {
    every i in 0..j {
      sightings[i].highest < sightings[j].highest and sightings[i].at <= sightings[j].at
    }
  }
}

// Whether `kept` has just those of the sightings that are beyond this position.
spec fn keeps_beyond(kept: [Sighting], all: [Sighting], position: Int) -> Bool {
  (every sighting in kept { sighting.highest > position and all.has(sighting) })
    and every sighting in all { sighting.highest <= position or kept.has(sighting) }
}
