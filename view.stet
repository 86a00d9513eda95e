// One version of a read model: its rows, and a record of which events went into them.
import ./batch { Batch, Number, Numbered, Position }
import ./gaps { Gap, Gaps }

// Returns the key of the row that an event belongs to, or none if the model has no use for it.
pub type KeyOf<Event, K> = fn(Event) -> K?

// Takes a key's row, or none if it has none, and returns the row after the event, or none for no
// row.
pub type Fold<Event, Row> = fn(Row?, Event) -> Row?

pub type Visibility =
  // The event has been applied, or the model has no use for it.
  | visible
  // The model hasn't got that far.
  | pending
  // The event was in a gap that was given up on.
  | skipped

pub type View<Event: Owned + Copy, K: Key + Owned + Copy, Row: Owned + Copy> {
  // Every number up to this one has been dealt with.
  pub readonly position: Position = 0,
  pub readonly rows: Map<K, Row> = Map(),
  key_of: KeyOf<Event, K>,
  fold: Fold<Event, Row>,
  skipped: Gaps = Gaps.new(),
}

internal fn View.new(
  take key_of: KeyOf<Event, K>,
  take fold: Fold<Event, Row>,
) -> View<Event, K, Row> {
  View { key_of, fold }
}

pub fn View.visibility(self, number: Number) -> Visibility {
  if number > @position { return :pending }
  if @skipped.has(number) { :skipped } else { :visible }
}

// A batch that starts further on would make the events in between look like a gap.
internal fn View.can_take(self, batch: Batch<Event>) -> Bool { batch.after <= @position }

// Deals with those of the batch's events that are new to this view.
internal fn View.advance(edit self, batch: Batch<Event>) {
  require @can_take(batch)

  for numbered in batch.events {
    if numbered.number <= @position { continue }
    if Gap.between(@position, numbered.number) is some(gap) { @skipped.push(gap) }
    @position = numbered.number
    if @key_of(numbered.event) is some(key) { @apply(key, numbered) }
  }
}

fn View.apply(edit self, key: K, numbered: Numbered<Event>) {
  match @fold(@rows.get(key), numbered.event) {
    some(row) => @rows[key] = row
    none => _ = @rows.swap_remove(key)
  }
}
