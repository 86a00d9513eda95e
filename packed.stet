// Turns the caller's own values into bytes, which a save holds in records of plain types. They
// can't go in generic records, since `stet add` refuses a package that writes one of those.
import bytes { Anywhere, Bytes }
import ./batch { Number, Numbered }
import ./envelope { Damaged }

pub type Packed = List<u8>

// With `is_saved`, the caller's records are written with their versions, and so can be upgraded.
type Versioned<T> = distinct T

Versioned<T: Bytes<For>> is Bytes { is_saved = true }

// This is written just as a Versioned is. When a caller's key changes, `stet accept` has to pair
// the old rows with the new, and the old parked keys with the new, and it goes by their wrappers.
// Both names are in callers' saved/ folders, so a rename would have each caller confirm it.
type ParkedKeys<T> = distinct T

ParkedKeys<T: Bytes<For>> is Bytes { is_saved = true }

pub fn pack<T: Bytes<Anywhere> + Owned>(take value: T) -> Packed fails TooDeep {
  encode(Versioned(value))
}

pub fn unpack<T: Bytes<Anywhere> + Owned>(packed: [u8]) -> T fails Damaged {
  versioned = decode<Versioned<T>>(packed)
  versioned.value
}

pub fn pack_parked_keys<T: Bytes<Anywhere> + Owned>(take value: T) -> Packed fails TooDeep {
  encode(ParkedKeys(value))
}

pub fn unpack_parked_keys<T: Bytes<Anywhere> + Owned>(packed: [u8]) -> T fails Damaged {
  parked_keys = decode<ParkedKeys<T>>(packed)
  parked_keys.value
}

// The events' numbers have to differ.
pub fn pack_events<Event: Bytes<Anywhere> + Owned + Copy>(events: [Numbered<Event>]) -> Packed
    fails TooDeep {
  pack(Map.of(events, each => (each.number, each.event)))
}

pub fn unpack_events<Event: Bytes<Anywhere> + Owned + Copy>(packed: [u8]) -> List<Numbered<Event>>
    fails Damaged {
  unpack<Map<Number, Event>>(packed).map((number, event) => Numbered { number, event })
}

// Fails for a value that can't be read back.
fn encode<T: Bytes<Anywhere> + Owned>(take value: T) -> Packed fails TooDeep {
  var packed = Packed()
  bytes.encode_deep_to(value, edit packed)

  // This is often a copy of all the rows, and reading them back makes another.
  drop(value)

  // The writer doesn't refuse all that the reader does, such as a json.Tree that's too deep.
  _ = decode<T>(packed) catch Damaged {} { fail TooDeep {} }
  packed
}

fn decode<T: Bytes<Anywhere> + Owned>(packed: [u8]) -> T fails Damaged {
  bytes.try_decode<T>(packed) else fail Damaged {}
}
