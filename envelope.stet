// Wraps what's saved, so that damage shows. A save is a mark that says what it's a save of, then
// its contents in Stet's binary format, and then a checksum of both.
import bytes { Anywhere, Bytes }
import crc

// A later format would get marks of its own.
pub table Kind | mark: u8 {
  feed         | 'F'
  model        | 'M'
}

// The bytes aren't a whole and unchanged save of this kind, with these types.
pub data Damaged {}

pub Damaged is Shown {
  fn text(self) -> Text { "the save is damaged" }
}

const checksum_size = 4

pub fn seal<T: Bytes<Anywhere>>(kind: Kind, contents: T) -> List<u8> {
  var save: List<u8> = [kind.mark]
  bytes.encode_to(contents, edit save)
  save.put_le32(crc.crc32(0, save))
  save
}

// The checksum catches any changed byte. The contents say where they end, so a save that's cut
// short or added to is refused even if its last bytes happen to match.
pub fn unseal<T: Bytes<Anywhere> + Owned>(kind: Kind, save: [u8]) -> T fails Damaged {
  end = save.size - checksum_size
  if end < 1 or save[0] != kind.mark or save.le32(end) != crc.crc32(0, save[..end]) {
    fail Damaged {}
  }

  bytes.try_decode<T>(save[1..end]) else fail Damaged {}
}
