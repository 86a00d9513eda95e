// A read model: the version that readers see, and perhaps another that's being rebuilt beside it.
// Its part model_saves saves and restores it.
part model_saves

import bytes { Anywhere, Bytes }
import ./batch { Batch, Number, Position }
import ./envelope { Damaged, seal, unseal }
import ./rows { Fold }
import ./view { Blockers, KeyOf, PackedView, Parked, SavedView, Version, View, Visibility }

pub type Model<Event: Owned + Copy, K: Key + Owned + Copy, Row: Owned + Copy> {
  // The version that readers see.
  pub readonly live: View<Event, K, Row>,
  // The version that's being rebuilt.
  pub readonly next: View<Event, K, Row>? = none,
  // If the rebuild has caught up but can't take over, the first event that blocks it. The
  // rebuild's `visibility` of it says why: it's parked, it was skipped, or if it's visible, it was
  // dropped.
  pub readonly blocker: Number? = none,
  // All that's known of what blocks the rebuild. `blocker` is just the callers' copy of the first.
  blockers: Blockers = Blockers.new(),
  newest_version: Version = 1,
}
  // A write that's visible stays visible, and one that's parked is never lost. That covers a
  // takeover, after which `live` is the rebuild. `view_of` only lends a version to the methods that
  // call it, and those are covered.
  claim every method except [view_of] { @live.has_all_of(old @live) }
  // Readers never get a version that dropped an event, unless the caller allowed it to.
  claim @live.drops_only_if_allowed()
  claim if @next is some(next) { next.position <= @live.position }
  claim @blocker == @blockers.first and @blockers.are_right(@next, @live)
  // A blocker is the first event that a rebuild which has caught up really lacks.
  claim if @blocker is some(number) {
    @next is some(next) and next.position == @live.position and next.first_lacks(@live, number)
  }
  // A version's number is never used again.
  claim @live.version <= @newest_version
  claim if @next is some(next) { @live.version < next.version == @newest_version }
  claim every method except [rebuild, view_of] { @newest_version == old @newest_version }

pub data Report<K> {
  // The keys that this call parked, or retried and had to leave parked.
  parked: List<Parked<K>>,
  // Whether the rebuilt version replaced the live one in this call.
  took_over: Bool,
}

pub data Pushed<K> {
  // Whether this call folded the write in.
  went_through: Bool,
  // Its `parked` has just the write's key, if that's left parked.
  report: Report<K>,
}

// The model missed a batch, and needs the events after `position` first.
pub data Behind { position: Position }

pub Behind is Shown {
  fn text(self) -> Text { "the model needs the events after number {@position} first" }
}

pub data NoSuchVersion { version: Version }

pub NoSuchVersion is Shown {
  fn text(self) -> Text { "version {@version} is neither live nor being rebuilt" }
}

// The label stands for the two functions, and is only needed if the model will be saved.
pub fn Model.new(
  take key_of: KeyOf<Event, K>,
  take fold: Fold<Event, Row>,
  label: Str = "",
) -> Model<Event, K, Row> {
  claim result.live.is_made_with(1, label, old key_of, old fold) and result.live.is_blank()
  claim result.next is none

  Model { live: View.new(1, label, key_of, fold) }
}

// Returns a row of the live version. Readers never get one from a rebuild that hasn't taken over.
pub fn Model.get(self, key: read K) -> read Row? {
  claim identical(result, @live.row_of(key))

  @live.rows().get(key)
}

// Says whether readers can see the write with this number, or else why they can't.
pub fn Model.visibility(self, number: Number) -> Visibility {
  claim result == @live.visibility(number)

  @live.visibility(number)
}

pub fn Model.is_visible(self, number: Number) -> Bool {
  claim result == @live.shows(number)
  claim result == @live.has_folded(number)

  @visibility(number) == :visible
}

// Returns the position to replay from, which is the rebuild's if there is one.
pub fn Model.replay_position(self) -> Position { @next?.position else @live.position }

// Folds in those of the batch's events that are new to each version. A rebuild passes over a batch
// that it hasn't reached, and gets those events from a replay. A failure changes nothing.
pub fn Model.apply(edit self, batch: Batch<Event>) -> Report<K> fails Behind {
  claim fails == (batch.after > old @live.position)
  claim if fails {
    identical(self, old self)
  } else {
    @live.position == max(old @live.position, batch.end())
  }

  // The live version takes the batch's new events, and so does a rebuild that has reached them.
  claim if succeeds { @live.has_taken_batch(batch, old @live.position) }
  claim if succeeds and old @next is some(was) and batch.after <= was.position {
    (@next else @live).has_taken_batch(batch, was.position)
  }

  claim if succeeds and old @next is some(was) and not result.took_over {
    @next?.position
      == if batch.after <= was.position { max(was.position, batch.end()) } else { was.position }
  }

  // A rebuild drops just the events that only the live version has a key for, and didn't skip.
  claim if succeeds and old @next is some(was) and batch.after <= was.position {
    every numbered in batch.events {
      if numbered.number > was.position {
        (@next else @live).has_dropped(numbered.number)
          == (not was.has_key_for(numbered.event)
            and not (old @live).has_skipped(numbered.number)
            and (old @live).has_key_for(numbered.event))
      }
    }
  }

  claim if succeeds { @is_settled() }

  // Each version keeps its label, its functions and its permission, and only the rebuild can
  // replace the live one.
  claim if succeeds and result.took_over {
    old @next is some(next) and @live.is_made_like(next) and @next is none
  } else {
    @live.is_made_like(old @live)
      and if old @next is some(was) { @next is some(next) and next.is_made_like(was) }
  }

  if not @live.can_take(batch) { fail Behind { position: @live.position } }

  after = @live.position
  var parked = @live.advance(batch, none)
  if edit @next is some(next) and next.can_take(batch) { parked.append(next.advance(batch, @live)) }

  proof @blockers.outlast_batch(batch, old @next, old @live, @next, @live)
  @blocker = @blockers.update(:batch(batch, after), @next, @live)
  Report { parked, took_over: @take_over_if_ready() }
}

// Gives one version a mended fold from now on, and tries its parked events again. Events that were
// already applied aren't folded again. The version has to be named, so that a fold that was meant
// for an old one can't end up in the one that replaced it.
pub fn Model.retry(edit self, version: Version, take fold: Fold<Event, Row>) -> Report<K>
    fails NoSuchVersion {
  claim succeeds == (version == old @live.version or version == (old @next)?.version)
  claim if fails { identical(self, old self) } else { @is_settled() }

  // The version that's named gets the fold, and the other is left alone.
  claim if succeeds and version == old @live.version {
    if result.took_over {
      identical(some(@live), old @next)
    } else {
      @live.is_mended(old @live, old fold) and identical(@next, old @next)
    }
  }

  claim if succeeds and old @next is some(was) and version == was.version {
    if result.took_over {
      @live.is_mended(was, old fold)
    } else {
      identical(@live, old @live) and @next is some(next) and next.is_mended(was, old fold)
    }
  }

  parked = @view_of(version).retry(fold)
  @blocker = @blockers.update(:anything, @next, @live)
  Report { parked, took_over: @take_over_if_ready() }
}

// Folds in one write that's parked in this version, with a fold that's used just this once. The
// key's later events are then tried with the version's own. A write that's behind an earlier one of
// its key doesn't go through, and one that isn't parked changes nothing.
pub fn Model.push(
  edit self,
  version: Version,
  number: Number,
  take fold: Fold<Event, Row>,
) -> Pushed<K> fails NoSuchVersion {
  spec is_live = version == old @live.version
  spec named = if is_live { old @live } else { old @next else old @live }

  claim succeeds == (is_live or version == (old @next)?.version)
  claim if succeeds and named.can_push(number, old fold) returns can { result.went_through == can }

  // A write that isn't parked changes nothing, so one that has gone through can't do so again.
  claim if succeeds and named.visibility(number) == :parked {
    @is_settled()
  } else {
    identical(self, old self)
      and if succeeds {
        not result.went_through and not result.report.took_over and result.report.parked.is_empty()
      }
  }

  // The push is made in the version that's named, and the other is left alone.
  claim if succeeds and is_live {
    if result.report.took_over {
      identical(some(@live), old @next)
    } else {
      @live.is_pushed(named, number, old fold) and identical(@next, old @next)
    }
  }

  claim if succeeds and not is_live {
    if result.report.took_over {
      @live.is_pushed(named, number, old fold) and @next is none
    } else {
      identical(@live, old @live)
        and @next is some(next)
        and next.is_pushed(named, number, old fold)
    }
  }

  // A parked write is said to have gone through just when that version now shows it.
  claim if succeeds and named.visibility(number) == :parked {
    if version == @live.version {
      result.went_through == @live.shows(number)
    } else if @next is some(next) {
      result.went_through == next.shows(number)
    }
  }

  outcome = @view_of(version).push(number, fold)
    else return Pushed { went_through: false, report: Report { parked: [], took_over: false } }

  @blocker = @blockers.update(:push(outcome.applied), @next, @live)
  parked: List<Parked<K>> = if outcome.left_parked is some(key) { [key] } else { [] }
  Pushed {
    went_through: outcome.went_through(),
    report: Report { parked, took_over: @take_over_if_ready() },
  }
}

// Starts a new version from the beginning of the log, in place of any rebuild that's under way.
pub fn Model.rebuild(
  edit self,
  take key_of: KeyOf<Event, K>,
  take fold: Fold<Event, Row>,
  label: Str = "",
) -> ignorable Version {
  claim identical(@live, old @live) and result == old @newest_version + 1
  claim @next is some(next)
    and next.is_made_with(result, label, old key_of, old fold)
    and next.is_blank()
    and not next.is_allowed_to_drop()

  @cancel_rebuild()
  @newest_version = @newest_version.checked_add(1) else panic("no model is rebuilt 2^63 times")
  @next = View.new(@newest_version, label, key_of, fold)
  @newest_version
}

// Lets one rebuild take over though it has no key for events that the live version applied or
// parked, whether it has passed them or they're still to come. It doesn't excuse an event that the
// rebuild parked or skipped. For the live version, this does nothing.
pub fn Model.allow_dropping(edit self, version: Version) -> Report<K> fails NoSuchVersion {
  claim succeeds == (version == old @live.version or version == (old @next)?.version)
  claim if succeeds { result.parked.is_empty() }

  // The rebuild that's named gets the permission, and any other version changes nothing.
  claim if succeeds and old @next is some(was) and version == was.version {
    if result.took_over {
      @live.is_permitted(was) and @next is none
    } else {
      identical(@live, old @live)
        and @next is some(next)
        and next.is_permitted(was)
        and @is_settled()
    }
  } else {
    identical(self, old self) and (fails or not result.took_over)
  }

  if version == @live.version { return Report { parked: [], took_over: false } }
  @view_of(version).allow_dropping()
  @blocker = @blockers.update(:permission, @next, @live)
  Report { parked: [], took_over: @take_over_if_ready() }
}

pub fn Model.cancel_rebuild(edit self) {
  claim identical(@live, old @live) and @next is none

  _ = @end_rebuild()
}

// Returns the version with this number, which is either live or being rebuilt.
fn Model.view_of(self, version: Version) -> edit View<Event, K, Row> fails NoSuchVersion {
  if edit @next is some(next) and version == next.version { return next }
  if version != @live.version { fail NoSuchVersion { version } }
  @live
}

// A call that changes a version updates the blockers, and then ends with this. The two can't be one
// method, since a model has to keep its claims whenever a method is called on it.
inline fn Model.take_over_if_ready(edit self) -> Bool {
  claim @is_settled()
  claim if result {
    identical(some(@live), old @next) and @next is none
  } else {
    identical(self, old self)
  }

  if @blocker is not none or @next?.position != @live.position { return false }
  @live = @end_rebuild() else panic("the rebuild was just seen")
  true
}

// Removes the rebuild and returns it, and forgets what blocked it. It's inline so that a user's
// build can see that the takeover doesn't panic.
inline fn Model.end_rebuild(edit self) -> View<Event, K, Row>? {
  @blocker = none
  @blockers = Blockers.new()
  @next.take()
}

// A rebuild that hasn't taken over is either behind or blocked.
spec fn Model.is_settled(self) -> Bool {
  if @next is some(next) { next.position < @live.position or @blocker is not none } else { true }
}
