// A read model, which is what the package's users hold and read.
import ./batch { Batch, Number, Position }
import ./rows { Fold }
import ./view { KeyOf, Parked, View, Visibility }

pub type Model<Event: Owned + Copy, K: Key + Owned + Copy, Row: Owned + Copy> {
  // The version that readers see.
  pub readonly live: View<Event, K, Row>,
}

// The model missed a batch, and needs the events after `position` first.
pub data Behind { position: Position }

pub Behind is Shown {
  fn text(self) -> Text { "the model needs the events after number {@position} first" }
}

pub fn Model.new(
  take key_of: KeyOf<Event, K>,
  take fold: Fold<Event, Row>,
) -> Model<Event, K, Row> {
  Model { live: View.new(key_of, fold) }
}

pub fn Model.get(self, key: read K) -> read Row? { @live.rows().get(key) }

// Says whether readers can see the write with this number, or else why they can't.
pub fn Model.visibility(self, number: Number) -> Visibility { @live.visibility(number) }

pub fn Model.is_visible(self, number: Number) -> Bool { @visibility(number) == :visible }

// Folds in those of the batch's events that are new to this model, and returns the keys that it
// parked. A failure changes nothing.
pub fn Model.apply(edit self, batch: Batch<Event>) -> List<Parked<K>> fails Behind {
  if not @live.can_take(batch) { fail Behind { position: @live.position } }
  @live.advance(batch)
}

// Gives the live version a mended fold from now on, and tries each parked key's events again.
// Events that were already applied aren't folded again. Returns the keys that are still parked.
pub fn Model.retry(edit self, take fold: Fold<Event, Row>) -> List<Parked<K>> {
  @live.retry(fold)
  @live.parked()
}
