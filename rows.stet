// A view's rows. This is the only module that calls the user's fold.
import ./batch { Numbered }

// What a fold fails with, if it can't apply an event.
pub data Rejected { reason: Text }

pub Rejected is Shown {
  fn text(self) -> Text { @reason }
}

// Given a key's row and its next event, returns the new row. On both sides, none stands for no row.
// It can't edit the old row, so an event that fails is never left half applied.
pub type Fold<Event, Row> = fn(Row?, Event) -> Row? fails Rejected

pub type Rows<Event: Owned + Copy, K: Key + Owned + Copy, Row: Owned + Copy> {
  pub readonly by_key: Map<K, Row> = Map(),
  fold: Fold<Event, Row>,
}

pub fn Rows.new(take fold: Fold<Event, Row>) -> Rows<Event, K, Row> { Rows { fold } }

pub fn Rows.apply(edit self, key: K, numbered: Numbered<Event>) fails Rejected {
  match @fold(@by_key.get(key), numbered.event) {
    some(row) => @by_key[key] = row
    none => _ = @by_key.swap_remove(key)
  }
}

pub fn Rows.replace_fold(edit self, take fold: Fold<Event, Row>) { @fold = fold }
