// Saving a model, and restoring it.
//
// A save is sound if it passes these checks, and one that doesn't is refused as Damaged:
// 1. It has a model's mark, and its checksum matches (`unseal`).
// 2. Its versions could have been one model's (`PackedModel.is_sound`).
// 3. Each version reads as the caller's types (`PackedView.unpack`).
// 4. Each version's gaps, parked events and dropped event agree (`View.from_saved`).
// A rebuild that's left out is spared the last two. NotOffered comes between 3 and 4.
//
// Callers' saved/ folders name PackedModel by its module, so this has to stay a part of model, or
// each caller would have to confirm the move.
part of model

// What a save holds. The blocker follows from the two versions.
data SavedModel<Event: Owned, K: Key + Owned, Row: Owned> {
  live: SavedView<Event, K, Row>,
  next: SavedView<Event, K, Row>?,
  newest_version: Version,
}

// A SavedModel as it's written.
data PackedModel { live: PackedView, next: PackedView?, newest_version: Version }

PackedModel is Bytes

// The functions that a restored version gets, if it has this label.
pub data Offer<Event, K, Row> { label: Text, key_of: KeyOf<Event, K>, fold: Fold<Event, Row> }

pub data Restored<Event: Owned + Copy, K: Key + Owned + Copy, Row: Owned + Copy> {
  model: Model<Event, K, Row>,
  // The rebuild that the model came back without, since its label wasn't offered.
  left_out: NotOffered?,
}

// This version can't be saved, since nothing would say which functions to restore it with.
pub data NoLabel { version: Version }

pub NoLabel is Shown {
  fn text(self) -> Text { "version {@version} has no label" }
}

pub data NotOffered { version: Version, label: Text }

pub NotOffered is Shown {
  fn text(self) -> Text {
    "version {@version} has the label \"{@label}\", which wasn't offered"
  }
}

// Returns bytes for `restore`. TooDeep is for any key, row or parked event that can't be read back,
// which is usually because it's nested too deeply.
pub fn Model.save<Event: Bytes<Anywhere> + Owned + Copy, K: Bytes<Anywhere> + Key + Owned + Copy, Row: Bytes<Anywhere> + Owned + Copy>(
  self,
) -> List<u8> fails NoLabel | TooDeep {
  // The save says how far the numbering of versions has got.
  claim if succeeds {
    any seal<PackedModel>(_, packed) returned save {
      save == result and packed.newest_version == @newest_version
    }
  }

  SavedModel { live, next, newest_version } = @to_saved()
  seal(:model, PackedModel { live: live.pack(), next: next?.pack(), newest_version })
}

fn Model.to_saved(self) -> SavedModel<Event, K, Row> fails NoLabel {
  claim if @live.label.is_empty() {
    fails NoLabel { version } and version == @live.version
  } else if @next is some(next) and next.label.is_empty() {
    fails NoLabel { version } and version == next.version
  } else {
    succeeds and @matches(result)
  }

  if @live.label.is_empty() { fail NoLabel { version: @live.version } }
  if @next is some(next) and next.label.is_empty() { fail NoLabel { version: next.version } }
  SavedModel { live: @live.to_saved(), next: @next?.to_saved(), newest_version: @newest_version }
}

// Makes a model that carries on from a save. Each version gets the functions of the first offer
// with its label, and none of them is called. A rebuild whose label isn't offered is left out, and
// needn't read as these types.
pub fn Model.restore<Event: Bytes<Anywhere> + Owned + Copy, K: Bytes<Anywhere> + Key + Owned + Copy, Row: Bytes<Anywhere> + Owned + Copy>(
  save: [u8],
  offers: [Offer<Event, K, Row>],
) -> Restored<Event, K, Row> fails Damaged | NotOffered {
  claim if succeeds { result.model.has_functions_from(offers) }

  // The numbering goes on from there, so a rebuild that's left out never has its number used again.
  claim if succeeds and unseal<PackedModel>(:model, save) returns packed {
    result.model.newest_version == packed.newest_version
  }

  claim if succeeds and result.left_out is some(rebuild) {
    rebuild.version <= result.model.newest_version
  }

  Model.from_packed(unseal<PackedModel>(:model, save), offers)
}

fn Model.from_packed<Event: Bytes<Anywhere> + Owned + Copy, K: Bytes<Anywhere> + Key + Owned + Copy, Row: Bytes<Anywhere> + Owned + Copy>(
  packed: PackedModel,
  offers: [Offer<Event, K, Row>],
) -> Restored<Event, K, Row> fails Damaged | NotOffered {
  claim if succeeds { result.model.has_functions_from(offers) }
  claim if succeeds { result.model.newest_version == packed.newest_version }

  // A label that isn't offered is only refused if it's the live version's.
  claim if fails NotOffered { version, label } {
    version == packed.live.version and label == packed.live.label and not is_offered(label, offers)
  }

  // A rebuild is left out, and reported, just when its label isn't offered.
  claim if succeeds and packed.next is some(was) and not is_offered(was.label, offers) {
    result.model.next is none
      and result.left_out == NotOffered { version: was.version, label: was.label }
  } else if succeeds {
    (result.model.next is none) == (packed.next is none) and result.left_out is none
  }

  // A rebuild that's left out is never read as the caller's types.
  claim before PackedView.unpack(view) { view == packed.live or is_offered(view.label, offers) }

  if not packed.is_sound() { fail Damaged {} }

  var next: SavedView<Event, K, Row>? = none, left_out: NotOffered? = none
  if packed.next is some(was) {
    // A rebuild that's left out isn't unpacked, since it may hold a newer release's types.
    if offers.any(offer => offer.label == was.label) {
      next = was.unpack<Event, K, Row>()
    } else {
      left_out = NotOffered { version: was.version, label: was.label }
    }
  }

  live = packed.live.unpack<Event, K, Row>()
  saved = SavedModel { live, next, newest_version: packed.newest_version }
  Restored { model: Model.from_saved(saved, offers), left_out }
}

// Whether some model could have had these versions together.
fn PackedModel.is_sound(self) -> Bool {
  // A version only becomes live with a dropped event if it was allowed to.
  if @live.first_dropped is not none and not @live.may_drop { return false }

  // A rebuild is the newest version, and is never ahead of the live one.
  next = @next else return @live.version <= @newest_version
  @live.version < next.version == @newest_version and next.position <= @live.position
}

fn Model.from_saved(
  saved: SavedModel<Event, K, Row>,
  offers: [Offer<Event, K, Row>],
) -> Model<Event, K, Row> fails Damaged | NotOffered {
  proved require saved.keeps_rules()
  claim if succeeds { result.has_functions_from(offers) and result.matches(saved) }

  // A rebuild that has caught up has a blocker, unless it could take over.
  claim if succeeds and result.next is some(next) and not result.is_settled() {
    next.has_all_of(result.live) and next.drops_only_if_allowed()
  }

  newest_version = saved.newest_version
  live = restore_view(saved.live, offers)
  rebuild = saved.next else return Model { live, newest_version }
  next = restore_view(rebuild, offers)
  var blockers = Blockers.new()
  blocker = blockers.update(:anything, next, live)
  Model { live, next, blocker, blockers, newest_version }
}

fn restore_view<Event: Owned + Copy, K: Key + Owned + Copy, Row: Owned + Copy>(
  saved: SavedView<Event, K, Row>,
  offers: [Offer<Event, K, Row>],
) -> View<Event, K, Row> fails Damaged | NotOffered {
  claim if succeeds { result.matches(saved) and has_first_offer(result, offers) }

  at = offers.find_where(offer => offer.label == saved.label)
    else fail NotOffered { version: saved.version, label: saved.label }
  View.from_saved(saved, offers[at].key_of, offers[at].fold)
}

// Whether these versions keep a Model's claims, which is what `PackedModel.is_sound` is there for.
spec fn SavedModel.keeps_rules(self) -> Bool {
  @live.version <= @newest_version
    and (@live.first_dropped is none or @live.may_drop)
    and if @next is some(next) {
      next.position <= @live.position and @live.version < next.version == @newest_version
    } else {
      true
    }
}

// Whether this model has just what was saved.
spec fn Model.matches(self, saved: SavedModel<Event, K, Row>) -> Bool {
  @live.matches(saved.live)
    and @newest_version == saved.newest_version
    and if @next is some(next) {
      saved.next is some(was) and next.matches(was)
    } else {
      saved.next is none
    }
}

spec fn is_offered<Event, K, Row>(label: Str, offers: [Offer<Event, K, Row>]) -> Bool {
  any offer in offers { offer.label == label }
}

spec fn Model.has_functions_from(self, offers: [Offer<Event, K, Row>]) -> Bool {
  has_first_offer(@live, offers)
    and if @next is some(next) { has_first_offer(next, offers) } else { true }
}

// Whether this version has the functions of the first offer with its label.
spec fn has_first_offer<Event: Owned + Copy, K: Key + Owned + Copy, Row: Owned + Copy>(
  version: View<Event, K, Row>,
  offers: [Offer<Event, K, Row>],
) -> Bool {
  any j in 0..offers.size {
    version.is_made_with(version.version, offers[j].label, offers[j].key_of, offers[j].fold)
      and every i in 0..j { offers[i].label != version.label }
  }
}
