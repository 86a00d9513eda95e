// Turns the caller's own values into bytes, which a save holds in records of plain types. They
// can't go in generic records, since `stet add` refuses a package that writes one of those.
import bytes { Anywhere, Bytes }
import ./batch { Number, Numbered }
import ./envelope { Damaged }

pub type Packed = List<u8>

// With `is_saved`, the caller's records are written with their versions, and so can be upgraded.
type Versioned<T> = distinct T

Versioned<T: Bytes<For>> is Bytes { is_saved = true }

// Fails for a value that can't be read back.
pub fn pack<T: Bytes<Anywhere> + Owned>(take value: T) -> Packed fails TooDeep {
  var packed = Packed()
  bytes.encode_deep_to(Versioned(value), edit packed)

  // The writer doesn't refuse all that the reader does, such as a json.Tree that's too deep.
  _ = unpack<T>(packed) catch Damaged {} { fail TooDeep {} }
  packed
}

pub fn unpack<T: Bytes<Anywhere> + Owned>(packed: [u8]) -> T fails Damaged {
  versioned = bytes.try_decode<Versioned<T>>(packed) else fail Damaged {}
  versioned.value
}

// The events' numbers have to differ.
pub fn pack_events<Event: Bytes<Anywhere> + Owned + Copy>(events: [Numbered<Event>]) -> Packed
    fails TooDeep {
  pack(Map.of(events, each => (each.number, each.event)))
}

pub fn unpack_events<Event: Bytes<Anywhere> + Owned + Copy>(packed: [u8]) -> List<Numbered<Event>>
    fails Damaged {
  unpack<Map<Number, Event>>(packed).map((number, event) => Numbered { number, event })
}
