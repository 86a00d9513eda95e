// One version of a read model: its rows, and a record of which events went into them. This file
// folds events in, parks the keys whose events fail, and retries or pushes those. Of its parts,
// view_saves saves and restores a version, blockers compares a rebuild with the live version, and
// view_specs defines the words that the claims use.
part blockers, view_saves, view_specs

import bytes { Anywhere, Bytes }
import ./batch { Batch, Number, Numbered, Position, has_number, is_ascending }
import ./envelope { Damaged }
import ./gaps { Gap, Gaps, are_apart_before, covers }
import ./packed {
  Packed, pack, pack_events, pack_parked_keys, unpack, unpack_events, unpack_parked_keys,
}
import ./rows { Fold, Rejected, Rows, row_after }

// Returns the key of the row that an event belongs to, or none if the model has no use for it.
pub type KeyOf<Event, K> = fn(Event) -> K?

// A model starts with version 1, and each rebuild gets the next number.
pub type Version = Int where it >= 1

pub type Visibility =
  // The event has been applied, or the model has no use for it.
  | visible
  // The model hasn't got that far.
  | pending
  // The event failed, or an earlier one for its key did.
  | parked
  // The event was in a gap that was given up on.
  | skipped

// A key that has been set aside, with the number of the event that failed and the fold's reason.
pub data Parked<K> { version: Version, key: K, number: Number, reason: Text }

// A parked key's events, in order, starting with the one that failed.
internal data Backlog<Event: Owned> { reason: Text, events: Deque<Numbered<Event>> }

// What came of pushing a parked write in one version.
internal data PushOutcome<K> {
  // The numbers that were applied, in order: the write's own, and then those that could follow it.
  applied: List<Number>,
  // The write's key, if that's left parked.
  left_parked: Parked<K>?,
}

internal fn PushOutcome.went_through(self) -> Bool { not @applied.is_empty() }

// A record, for proofs, of an event, the key that it was given, and whether it was dropped. A save
// doesn't keep the events that are visible, so after a restore those have neither event nor key.
data Taken<Event: Owned, K> { event: Event?, key: K?, is_dropped: Bool }

pub type View<Event: Owned + Copy, K: Key + Owned + Copy, Row: Owned + Copy> {
  pub readonly version: Version,
  // The caller's name for this version's key function and fold. It's empty if none was given.
  pub readonly label: Text,
  // Every number up to this one is visible, parked or skipped.
  pub readonly position: Position = 0,
  key_of: KeyOf<Event, K>,
  folded: Rows<Event, K, Row>,
  backlogs: Map<K, Backlog<Event>> = Map(),
  // The key of every event in the backlogs, by number, so that a reader needn't search them.
  held: Map<Number, K> = Map(),
  skipped: Gaps = Gaps.new(),
  // The first event that this view dropped while it was being rebuilt. No retry can give an event a
  // key, so a later one is never the first blocker, and needn't be kept.
  first_dropped: Number? = none,
  // Whether the caller has let this version take over though it drops events.
  may_drop: Bool = false,
  // Every event that this view has taken from a batch, by number.
  taken: ProofOnly<SpecMap<Int, Taken<Event, K>>> = proof_only(SpecMap<Int, Taken<Event, K>>()),
}
  // No event is applied twice.
  claim every j, later in @folded.history {
    every i in 0..j { @folded.history[i].number != later.number }
  }
  // Each key's events are applied in order.
  claim every j, later in @folded.history {
    every i in 0..j {
      if @folded.history[i].key == later.key { @folded.history[i].number < later.number }
    }
  }
  // What's visible stays visible.
  claim every method {
    every number: Number {
      if (old self).shows(number) { @shows(number) }
    }
  }
  // The history only grows, so that its claims cover all that this view has ever applied.
  claim every method { (old @folded.history).is_prefix_of(@folded.history) }
  // The rows that the history starts from never change, so only an event can change a row.
  claim every method { identical(@folded.start, old @folded.start) }
  // Each event is applied by the fold that the view has at the time, unless it's pushed. The two
  // methods that can push one have claims of their own.
  claim every method except [push, unpark_oldest] {
    every past in @folded.history[(old @folded.history).size..] {
      identical(past.fold, @folded.fold)
    }
  }
  // A parked event stays parked until it's applied.
  claim every method { @keeps_held_of(old self) }
  // An event that has been taken is never forgotten or swapped for another.
  claim every method {
    every number: Int {
      if (old @taken).has(number) { identical(@taken.get(number), (old @taken).get(number)) }
    }
  }
  // Each number so far was either taken or skipped.
  claim every number: Int {
    @taken.has(number) == (1 <= number <= @position and not covers(@skipped.list, number))
  }
  claim if @first_dropped is some(first) { @has_dropped(first) }
  claim every number: Int {
    if @has_dropped(number) { @first_dropped is some(first) and first <= number }
  }
  // A write is visible just when it has been folded into its key's row, has no key, or was visible
  // in the save that this view was restored from.
  claim every number: Number { @shows(number) == @has_folded(number) }
  // Only the events that were taken are applied or parked, and each under its own key.
  claim every past in @folded.history { @has_taken(past.number, past.event, past.key) }
  claim every key, backlog in @backlogs {
    every numbered in backlog.events.items() { @has_taken(numbered.number, numbered.event, key) }
  }
  claim every gap in @skipped.list { gap.last < @position }
  claim every number, _ in @held { number <= @position and not covers(@skipped.list, number) }
  // What has been applied is visible.
  claim every past in @folded.history { @shows(past.number) }
  // A backlog is in order, and comes after all that was applied for its key.
  claim every _, backlog in @backlogs {
    backlog.events.size > 0 and is_ascending(backlog.events.items())
  }
  claim every past in @folded.history {
    if @backlogs.get(past.key) is some(backlog) {
      every numbered in backlog.events.items() { past.number < numbered.number }
    }
  }
  // `held` says which backlog each of their events is in.
  claim every key, backlog in @backlogs {
    every numbered in backlog.events.items() { @held.get(numbered.number) == key }
  }
  claim every number, key in @held {
    @backlogs.get(key) is some(backlog) and has_number(backlog.events.items(), number)
  }

internal fn View.new(
  version: Version,
  label: Str,
  take key_of: KeyOf<Event, K>,
  take fold: Fold<Event, Row>,
) -> View<Event, K, Row> {
  View { version, label, key_of, folded: Rows.new(Map(), fold) }
}

pub fn View.rows(self) -> read Map<K, Row> {
  claim every key: K { identical(result.get(key), @row_of(key)) }

  @folded.by_key
}

pub fn View.visibility(self, number: Number) -> Visibility {
  claim (result == :visible) == @shows(number)
  claim (result == :pending) == (number > @position)
  claim (result == :skipped) == covers(@skipped.list, number)
  claim (result == :parked)
    == any _, backlog in @backlogs { has_number(backlog.events.items(), number) }

  if number > @position { return :pending }
  if @held.has(number) { return :parked }
  if @skipped.has(number) { :skipped } else { :visible }
}

// Returns the gaps that this version has skipped, in order. They can differ from those that the
// feed gave up on, after a replay or if the two were restored from different times.
pub fn View.skipped_gaps(self) -> [Gap] {
  claim every number: Number { covers(result, number) == (@visibility(number) == :skipped) }
  claim are_apart_before(@position, result)

  @skipped.list
}

pub fn View.is_parked(self, key: read K) -> Bool { @backlogs.has(key) }

// Returns the keys that are parked, starting with the one whose failed event is the oldest.
pub fn View.parked(self) -> List<Parked<K>> {
  var parked = @backlogs.map((key, backlog) => backlog.to_parked(@version, key))
  parked.sort_by(each => each.number)
  parked
}

fn Backlog.to_parked<Event: Owned, K: Owned + Copy>(self, version: Version, key: K) -> Parked<K> {
  require @events.size > 0

  Parked { version, key, number: @events[0].number, reason: @reason }
}

internal fn View.allow_dropping(edit self) { @may_drop = true }

// A batch that starts further on would make the events in between look like a gap.
internal fn View.can_take(self, batch: Batch<Event>) -> Bool { batch.after <= @position }

// Deals with those of the batch's events that are new to this view. Returns the keys that it
// parked. A rebuild is given the `live` version, which has to have been given the batch first.
internal fn View.advance(
  edit self,
  batch: Batch<Event>,
  live: read View<Event, K, Row>?,
) -> List<Parked<K>> {
  require @can_take(batch)
  claim @is_made_like(old self)
  claim @position == max(old @position, batch.end())

  // What became of the earlier numbers doesn't change.
  claim every number in 1..=old @position {
    @shows(number) == (old self).shows(number) and @taken.has(number) == (old @taken).has(number)
  }

  // It takes the batch's new events, and no others.
  claim every numbered in batch.events {
    if numbered.number > old @position {
      @has_taken(numbered.number, numbered.event, @key_of(numbered.event))
    }
  }

  claim every number: Int {
    if number > old @position and @taken.has(number) { has_number(batch.events, number) }
  }

  // Each new event that has a key is applied to that key, or else kept in that key's backlog.
  claim every numbered in batch.events {
    if numbered.number > old @position and @key_of(numbered.event) is some(key) {
      @folded.has_applied(key, numbered.number) or @held.get(numbered.number) == key
    }
  }

  // It drops just the events that it has no key for, and that the live version took and has one
  // for.
  claim every numbered in batch.events {
    if numbered.number > old @position {
      @has_dropped(numbered.number)
        == (not @has_key_for(numbered.event)
          and live is some(other)
          and other.taken.has(numbered.number)
          and other.has_key_for(numbered.event))
    }
  }

  var newly_parked = List<Parked<K>>()
  for numbered in batch.events {
    if numbered.number <= @position { continue }
    if @take_next(numbered, live) is some(parked) { newly_parked.push(parked) }
  }

  newly_parked
}

fn View.take_next(
  edit self,
  numbered: Numbered<Event>,
  live: read View<Event, K, Row>?,
) -> Parked<K>? {
  require numbered.number > @position

  // An event is only held up by its own failure, or by an earlier one of its own key.
  claim if not @shows(numbered.number) {
    Rows.apply failed _ or (@key_of(numbered.event) is some(key) and (old @backlogs).has(key))
  }

  if Gap.between(@position, numbered.number) is some(gap) { @skipped.push(gap) }
  @position = numbered.number
  its_key = @key_of(numbered.event)
  is_dropped = its_key is none and live is some(other) and other.gave_key_to(numbered)
  if is_dropped and @first_dropped is none { @first_dropped = numbered.number }
  spec taken = Taken { event: some(numbered.event), key: its_key, is_dropped }
  @taken = proof_only(@taken.with_entry(numbered.number, taken))
  key = try its_key

  if edit @backlogs.get(key) is some(backlog) {
    backlog.events.push_back(numbered)
    @held[numbered.number] = key
    return none
  }

  @folded.apply(key, numbered, none) catch Rejected { reason } {
    @backlogs[key] = Backlog { reason, events: Deque.of([numbered]) }
    @held[numbered.number] = key
    return Parked { version: @version, key, number: numbered.number, reason }
  }

  none
}

// Whether this view has applied or parked this event. It asks the key function again, since a
// record of the events that had no key would grow with the log.
fn View.gave_key_to(self, numbered: Numbered<Event>) -> Bool {
  numbered.number <= @position
    and not @skipped.has(numbered.number)
    and @has_key_for(numbered.event)
}

internal fn View.has_key_for(self, event: Event) -> Bool { @key_of(event) is not none }

// Carries on with another fold, which first gets each parked key's events. Returns the keys that
// are still parked.
internal fn View.retry(edit self, take fold: Fold<Event, Row>) -> List<Parked<K>> {
  claim @is_mended(old self, old fold) and @position == old @position

  // It applies all that it can: a key only stays parked on an event that the new fold rejects.
  claim every key, backlog in @backlogs {
    @folded.rejection(key, backlog.events[0].event) == backlog.reason
  }

  @folded.replace_fold(fold)
  keys = @backlogs.keys()
  for at, key in keys {
    invariant @keeps_held_of(old self)
    invariant every other, backlog in @backlogs {
      keys[at..].has(other) or @folded.rejection(other, backlog.events[0].event) == backlog.reason
    }

    @retry_key(key)
  }

  @parked()
}

fn View.retry_key(edit self, key: K) {
  claim if @backlogs.get(key) is some(backlog) {
    @folded.rejection(key, backlog.events[0].event) == backlog.reason
  }

  claim @changes_only(key, old self) and @position == old @position

  // Each pass unparks one event. With a bound, users aren't told of a loop that may not end.
  for unparked in 0..@held.size {
    invariant @held.size <= old @held.size - unparked

    if @unpark_oldest(key, one_off: none) is none { break }
  }
}

// Tries a parked write with this fold, and then the rest of its key's events with the view's own.
// Returns none if the write isn't parked.
internal fn View.push(edit self, number: Number, take fold: Fold<Event, Row>) -> PushOutcome<K>? {
  claim @is_pushed(old self, number, old fold)
  claim (result is not none) == (old @held).has(number)
  claim if result is some(outcome) {
    @unparks_only(outcome.applied, old self) and outcome.went_through() == @shows(number)
  }

  claim if (old @held).get(number) is some(key) and (old @backlogs).get(key) is some(was) {
    if was.events[0].number != number {
      // A write that's behind another changes nothing.
      identical(self, old self)
    } else if (old fold)((old @folded.by_key).get(key), was.events[0].event) fails rejected {
      not @shows(number) and @backlogs.get(key)?.reason == rejected.reason
    } else {
      // The key only stays parked on a later event that the view's own fold rejects.
      @shows(number)
        and if @backlogs.get(key) is some(backlog) {
          @folded.rejection(key, backlog.events[0].event) == backlog.reason
        }
    }
  }

  key = copy @held.get(number) else return none

  // A write can't pass an earlier one of its key.
  is_oldest = @backlogs.get(key)?.events[0].number == number
  var applied = List<Number>()
  if is_oldest and @unpark_oldest(key, one_off: fold) is not none {
    // These steps say that only the first new event is the pushed one, which saves a long search.
    spec pushed_at = (old @folded.history).size
    prove @folded.history.size == pushed_at + 1 and @folded.history[pushed_at].number == number
    applied = @follow_push(key, number)
    prove every past in @folded.history[pushed_at + 1..] { past.number != number }
  }

  PushOutcome { applied, left_parked: @backlogs.get(key)?.to_parked(@version, key) }
}

// Tries the events that were parked behind a write which has just been pushed through. Returns that
// write's number, and then those that it applied.
fn View.follow_push(edit self, key: K, pushed: Number) -> List<Number> {
  claim if @backlogs.get(key) is some(backlog) {
    @folded.rejection(key, backlog.events[0].event) == backlog.reason
  }

  claim @changes_only(key, old self) and @unparks_only(result, old self)
  claim result.first() == pushed

  var applied: List<Number> = [pushed]
  while @unpark_oldest(key, one_off: none) is some(number) {
    decreases @held.size

    applied.push(number)
  }

  applied
}

// The step that retries and pushes are both made of. It tries the event that a key is parked on,
// with a push's `one_off` fold or else the view's own. Returns the event's number, or none if it
// fails or the key isn't parked.
fn View.unpark_oldest(edit self, key: K, one_off: read Fold<Event, Row>?) -> Number? {
  claim if result is some(number) {
    number == (old @backlogs).get(key)?.events[0].number
      and @held.size < old @held.size
      and not @held.has(number)
      and @unparks_only([number], old self)
  } else {
    identical(@held, old @held) and @unparks_only([], old self)
  }

  claim if result is none and one_off is none and @backlogs.get(key) is some(backlog) {
    @folded.rejection(key, backlog.events[0].event) == backlog.reason
  }

  claim @changes_only(key, old self)

  // It applies no other event, and uses no other fold.
  claim every past in @folded.history[(old @folded.history).size..] {
    past.number == (old @backlogs).get(key)?.events[0].number
      and identical(past.fold, one_off else @folded.fold)
  }

  edit backlog = @backlogs.get(key) else return none
  @folded.apply(key, backlog.events[0], one_off) catch Rejected { reason } {
    backlog.reason = reason
    return none
  }

  number = backlog.events.remove(0).number
  @held.swap_remove(number)
  if backlog.events.is_empty() { @backlogs.swap_remove(key) }
  number
}
