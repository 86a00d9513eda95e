// One version of a read model: its rows, and a record of which events went into them.
import ./batch { Batch, Number, Numbered, Position }
import ./gaps { Gap, Gaps }
import ./rows { Fold, Rejected, Rows }

// Returns the key of the row that an event belongs to, or none if the model has no use for it.
pub type KeyOf<Event, K> = fn(Event) -> K?

// A model starts with version 1, and each rebuild gets the next number.
pub type Version = Int where it >= 1

pub type Visibility =
  // The event has been applied, or the model has no use for it.
  | visible
  // The model hasn't got that far.
  | pending
  // The event failed, or an earlier one for its key did.
  | parked
  // The event was in a gap that was given up on.
  | skipped

// A key that has been set aside, with the number of the event that failed and the fold's reason.
pub data Parked<K> { version: Version, key: K, number: Number, reason: Text }

// A parked key's events, in order, starting with the one that failed.
type Backlog<Event: Owned> { reason: Text, events: Deque<Numbered<Event>> }

pub type View<Event: Owned + Copy, K: Key + Owned + Copy, Row: Owned + Copy> {
  pub readonly version: Version,
  // Every number up to this one is visible, parked or skipped.
  pub readonly position: Position = 0,
  key_of: KeyOf<Event, K>,
  folded: Rows<Event, K, Row>,
  backlogs: Map<K, Backlog<Event>> = Map(),
  // The number of every event in the backlogs, so that a reader needn't search them.
  held: Set<Number> = Set(),
  skipped: Gaps = Gaps.new(),
}

internal fn View.new(
  version: Version,
  take key_of: KeyOf<Event, K>,
  take fold: Fold<Event, Row>,
) -> View<Event, K, Row> {
  View { version, key_of, folded: Rows.new(fold) }
}

pub fn View.rows(self) -> read Map<K, Row> { @folded.by_key }

pub fn View.visibility(self, number: Number) -> Visibility {
  if number > @position { return :pending }
  if @held.has(number) { return :parked }
  if @skipped.has(number) { :skipped } else { :visible }
}

pub fn View.is_parked(self, key: read K) -> Bool { @backlogs.has(key) }

// Returns the keys that are parked, starting with the one whose failed event is the oldest.
pub fn View.parked(self) -> List<Parked<K>> {
  var parked = @backlogs.map((key, backlog) => {
    Parked { version: @version, key, number: backlog.events[0].number, reason: backlog.reason }
  })

  parked.sort_by(each => each.number)
  parked
}

// Returns the first event that would be set back if this view replaced `live`: one that's visible
// there and parked here, or one that arrived there and was skipped here.
internal fn View.first_setback(self, live: View<Event, K, Row>) -> Number? {
  require @position == live.position

  var setbacks = @held.keys().filter(number => live.visibility(number) == :visible)
  if @skipped.first_outside(live.skipped) is some(number) { setbacks.push(number) }
  setbacks.min()
}

// A batch that starts further on would make the events in between look like a gap.
internal fn View.can_take(self, batch: Batch<Event>) -> Bool { batch.after <= @position }

// Deals with those of the batch's events that are new to this view. Returns the keys that it
// parked.
internal fn View.advance(edit self, batch: Batch<Event>) -> List<Parked<K>> {
  require @can_take(batch)

  var newly_parked = List<Parked<K>>()
  for numbered in batch.events {
    if numbered.number <= @position { continue }
    if @take_next(numbered) is some(parked) { newly_parked.push(parked) }
  }

  newly_parked
}

fn View.take_next(edit self, numbered: Numbered<Event>) -> Parked<K>? {
  require numbered.number > @position

  if Gap.between(@position, numbered.number) is some(gap) { @skipped.push(gap) }
  @position = numbered.number
  key = try @key_of(numbered.event)

  if edit @backlogs.get(key) is some(backlog) {
    backlog.events.push_back(numbered)
    @held.add(numbered.number)
    return none
  }

  @folded.apply(key, numbered) catch Rejected { reason } {
    @backlogs[key] = Backlog { reason, events: Deque.of([numbered]) }
    @held.add(numbered.number)
    return Parked { version: @version, key, number: numbered.number, reason }
  }

  none
}

// Carries on with another fold, which first gets each parked key's events. Returns the keys that
// are still parked.
internal fn View.retry(edit self, take fold: Fold<Event, Row>) -> List<Parked<K>> {
  @folded.replace_fold(fold)
  for key in @backlogs.keys() {
    while @retry_oldest(key) {}
  }

  @parked()
}

// Tries the event that a key is parked on. Returns false if it fails, or the key isn't parked.
fn View.retry_oldest(edit self, key: K) -> Bool {
  edit backlog = @backlogs.get(key) else return false
  @folded.apply(key, backlog.events[0]) catch Rejected { reason } {
    backlog.reason = reason
    return false
  }

  @held.swap_remove(backlog.events.remove(0).number)
  if backlog.events.is_empty() { @backlogs.swap_remove(key) }
  true
}
