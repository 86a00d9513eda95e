// A view's rows. This is the only module that calls the user's fold.
import ./batch { Number, Numbered }

// What a fold fails with, if it can't apply an event.
pub data Rejected { reason: Text }

pub Rejected is Shown {
  fn text(self) -> Text { @reason }
}

// Given a key's row and its next event, returns the new row. On both sides, none stands for no row.
// It can't edit the old row, so an event that fails is never left half applied.
pub type Fold<Event, Row> = fn(Row?, Event) -> Row? fails Rejected

pub data Applied<K> { key: K, number: Number }

pub type Rows<Event: Owned + Copy, K: Key + Owned + Copy, Row: Owned + Copy> {
  pub readonly by_key: Map<K, Row> = Map(),
  fold: Fold<Event, Row>,
  // Each event that has been folded in, in the order in which that was done.
  pub readonly history: ProofOnly<List<Applied<K>>> = proof_only([]),
}
  // No event is applied twice.
  claim every j in 0..@history.size {
    every i in 0..j { @history[i].number != @history[j].number }
  }
  // Each key's events are applied in order.
  claim every j in 0..@history.size {
    every i in 0..j {
      if @history[i].key == @history[j].key { @history[i].number < @history[j].number }
    }
  }

pub fn Rows.new(take fold: Fold<Event, Row>) -> Rows<Event, K, Row> { Rows { fold } }

pub fn Rows.apply(edit self, key: K, numbered: Numbered<Event>) fails Rejected {
  proved require every past in @history {
    past.number != numbered.number and (past.key != key or past.number < numbered.number)
  }

  claim if succeeds {
    @history == old @history + [Applied { key, number: numbered.number }]
  }

  claim if fails { identical(self, old self) }
  claim every other: K {
    other == key or identical(@by_key.get(other), (old @by_key).get(other))
  }

  match @fold(@by_key.get(key), numbered.event) {
    some(row) => @by_key[key] = row
    none => _ = @by_key.swap_remove(key)
  }

  @history = proof_only(@history + [Applied { key, number: numbered.number }])
}

pub fn Rows.replace_fold(edit self, take fold: Fold<Event, Row>) { @fold = fold }
