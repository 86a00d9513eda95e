// A view's rows. This is the only module that calls the user's fold.
import ./batch { Number, Numbered }

// What a fold fails with, if it can't apply an event.
pub data Rejected { reason: Text }

pub Rejected is Shown {
  fn text(self) -> Text { @reason }
}

// Given a key's row and its next event, returns the new row. On both sides, none stands for no row.
// It can't edit the old row, so an event that fails is never left half applied.
pub type Fold<Event, Row> = fn(Row?, Event) -> Row? fails Rejected

// A record, for proofs, that an event was folded into a key's row, by which fold, and what the row
// was before and after.
pub data Applied<Event: Owned, K, Row> {
  key: K,
  number: Number,
  event: Event,
  fold: Fold<Event, Row>,
  before: Row?,
  after: Row?,
}

pub type Rows<Event: Owned + Copy, K: Key + Owned + Copy, Row: Owned + Copy> {
  pub readonly by_key: Map<K, Row>,
  pub readonly fold: Fold<Event, Row>,
  // The rows that were restored from a save, if any were.
  pub readonly start: ProofOnly<Map<K, Row>>,
  // Each event that has been folded in since, in the order in which that was done.
  pub readonly history: ProofOnly<List<Applied<Event, K, Row>>> = proof_only([]),
}
  // A key's row is the one that its latest event left, or else the one that it started with.
  claim every key: K {
    identical(@by_key.get(key), row_after(@start, @history, key))
  }
  // Each event was folded into the row that the one before it left.
  claim every at in 0..@history.size {
    identical(@history[at].before, row_after(@start, @history[..at], @history[at].key))
  }
  // The row that an event left is the one that its fold returns.
  claim every past in @history {
    past.fold(past.before, past.event) returns row and identical(past.after, row)
  }

pub fn Rows.new(take by_key: Map<K, Row>, take fold: Fold<Event, Row>) -> Rows<Event, K, Row> {
  Rows { start: proof_only(by_key), by_key, fold }
}

// If it's given `one_off`, that fold is used for this event, in place of the rows' own.
pub fn Rows.apply(edit self, key: K, numbered: Numbered<Event>, one_off: read Fold<Event, Row>?)
    fails Rejected {
  spec fold = one_off else old @fold
  spec before = (old @by_key).get(key)
  spec number = numbered.number
  spec event = numbered.event

  claim if succeeds {
    identical(
      @history,
      old @history + [Applied { key, number, event, fold, before, after: @by_key.get(key) }],
    )
  }

  claim identical(@fold, old @fold)

  // It fails just when the fold does, and for the fold's reason.
  claim if fold(before, event) fails rejected { fails rejected } else { succeeds }
  claim if fails { identical(self, old self) }
  claim every other: K {
    other == key or identical(@by_key.get(other), (old @by_key).get(other))
  }

  chosen = one_off else @fold
  match chosen(@by_key.get(key), numbered.event) {
    some(row) => @by_key[key] = row
    none => _ = @by_key.swap_remove(key)
  }

  spec after = @by_key.get(key)
  @history = proof_only(@history + [Applied { key, number, event, fold, before, after }])
}

pub fn Rows.replace_fold(edit self, take fold: Fold<Event, Row>) {
  claim identical(self, Rows { ..old self, fold: old fold })

  @fold = fold
}

pub spec fn Rows.has_applied(self, key: K, number: Int) -> Bool {
  any past in @history { past.key == key and past.number == number }
}

// Returns the row that the last of these events for this key left, or else its row in `start`.
pub spec fn row_after<Event: Owned + Copy, K: Key + Owned + Copy, Row: Owned + Copy>(
  start: Map<K, Row>,
  history: [Applied<Event, K, Row>],
  key: K,
) -> Row? {
  last = history.last() else return start.get(key)
  if last.key == key { last.after } else { row_after(start, history[..history.size - 1], key) }
}

// Returns the fold's reason for rejecting this event now, if it would. Only claims call this, but
// it isn't a spec function, since those have to return and a user's fold may not.
pub fn Rows.rejection(self, key: K, event: Event) -> Text? {
  _ = @fold(@by_key.get(key), event) catch Rejected { reason } { return reason }
  none
}
