// This file is only here for its proofs, and the package's users can't import it. Generic code is
// proved for the types and functions that something gives it, so this gives it some.
import ./readmodel {
  Batch, Feed, Gap, Missing, Model, Numbered, Position, Received, Rejected, Version,
}

pub fn receive(edit feed: Feed<Int>, events: [Numbered<Int>], now: MonotonicTime) -> Received<Int> {
  feed.receive(events, now)
}

pub fn replay(feed: Feed<Int>, after: Position, events: [Numbered<Int>]) -> Batch<Int>
    fails Missing {
  feed.replay(after, events)
}

pub fn open_gaps(feed: Feed<Int>) -> List<Gap> { feed.open_gaps() }

// These two look their answers up, so that they can stand for any key function and any fold.
pub type KeyTable = Map<Int, Int>
pub type FoldTable = Map<(Int?, Int), Int?>

fn look_up_key(event: Int, keys: KeyTable) -> Int? { keys.get(event) }

fn look_up_row(row: Int?, event: Int, rows: FoldTable) -> Int? {
  rows.get((row, event)) else fail Rejected { reason: "not in the table" }
}

pub fn new_model(keys: KeyTable, rows: FoldTable) -> Model<Int, Int, Int> {
  Model.new(look_up_key(_, keys), look_up_row(_, _, rows))
}

pub type Change =
  | apply(Batch<Int>)
  | retry(Version, FoldTable)
  | rebuild(KeyTable, FoldTable)
  | cancel

pub fn change_model(edit model: Model<Int, Int, Int>, changes: [Change]) {
  for change in changes {
    match change {
      :apply(batch) => _ = model.apply(batch) catch _ { continue }
      :retry(version, rows) => _ = model.retry(version, look_up_row(_, _, rows)) catch _ {
        continue
      }
      :rebuild(keys, rows) => _ = model.rebuild(look_up_key(_, keys), look_up_row(_, _, rows))
      :cancel => model.cancel_rebuild()
    }
  }
}
