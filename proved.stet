// This file is only here for its proofs, and the package's users can't import it. Generic code is
// proved for the types and functions that something gives it, so this gives it some. It has to
// reach every call that users can make, or that call's guards go unproved.

// A panic would cost a service its read models, so every index and sum has to be proved safe. In
// readmodel.stet, this line would have each user's release prove the claims again for its own
// types, which can fail. So would a `proved require` on a `pub` function.
must only panic explicitly

import ./readmodel {
  Batch, Feed, Missing, Model, Number, Numbered, Offer, Position, Received, Rejected, Version,
}

pub fn new_feed(patience: Duration) -> Feed<Int> { Feed.new(patience) }

pub fn receive(edit feed: Feed<Int>, events: [Numbered<Int>], now: MonotonicTime) -> Received<Int> {
  feed.receive(events, now)
}

pub fn replay(feed: Feed<Int>, after: Position, events: [Numbered<Int>]) -> Batch<Int>
    fails Missing {
  feed.replay(after, events)
}

pub fn save_feed(feed: Feed<Int>) -> List<u8> { feed.save() }

pub fn restore_feed(save: [u8], patience: Duration) -> Feed<Int> { Feed.restore(save, patience) }

pub fn read_feed(feed: Feed<Int>) {
  _ = feed.open_gaps()
  _ = feed.gaps_given_up()
}

// These two look their answers up, so that they can stand for any key function and any fold.
pub type KeyTable = Map<Int, Int>
pub type FoldTable = Map<(Int?, Int), Int?>

fn look_up_key(event: Int, keys: KeyTable) -> Int? { keys.get(event) }

fn look_up_row(row: Int?, event: Int, rows: FoldTable) -> Int? {
  rows.get((row, event)) else fail Rejected { reason: "not in the table" }
}

pub fn new_model(keys: KeyTable, rows: FoldTable, label: Str) -> Model<Int, Int, Int> {
  Model.new(look_up_key(_, keys), look_up_row(_, _, rows), label)
}

pub fn save_model(model: Model<Int, Int, Int>) -> List<u8> { model.save() }

pub fn restore_model(save: [u8], tables: [(Text, KeyTable, FoldTable)]) -> Model<Int, Int, Int> {
  offers = tables.map(((label, keys, rows)) => {
    Offer<Int, Int, Int> { label, key_of: look_up_key(_, keys), fold: look_up_row(_, _, rows) }
  })

  Model.restore(save, offers).model
}

pub fn read_model(model: Model<Int, Int, Int>, key: Int, number: Number) {
  _ = model.get(key)
  _ = model.is_visible(number)
  _ = model.replay_position()
  _ = model.live.parked()
  _ = model.live.skipped_gaps()
  _ = model.live.is_parked(key)
}

pub type Change =
  | apply(Batch<Int>)
  | retry(Version, FoldTable)
  | push(Version, Number, FoldTable)
  | rebuild(KeyTable, FoldTable, Text)
  | allow_dropping(Version)
  | cancel

pub fn change_model(edit model: Model<Int, Int, Int>, changes: [Change]) {
  for change in changes {
    match change {
      :apply(batch) => _ = model.apply(batch) catch _ { continue }
      :retry(version, rows) => _ = model.retry(version, look_up_row(_, _, rows)) catch _ {
        continue
      }
      :push(version, number, rows) => {
        _ = model.push(version, number, look_up_row(_, _, rows)) catch _ { continue }
      }
      :rebuild(keys, rows, label) => {
        model.rebuild(look_up_key(_, keys), look_up_row(_, _, rows), label)
      }
      :allow_dropping(version) => _ = model.allow_dropping(version) catch _ { continue }
      :cancel => model.cancel_rebuild()
    }
  }
}
