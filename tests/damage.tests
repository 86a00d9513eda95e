// Returns the save cut at each place, with each byte added, and with each of its bytes changed.
pub fn damaged_copies(save: [u8]) -> List<List<u8>> {
  cut = List.filled_by(save.size, size => copy save[..size])
  longer = List.filled_by(256, byte => save + [u8(byte)])
  changed = List.filled_by(save.size, at => save[..at] + [save[at] ^ 1] + save[at + 1..])
  cut + longer + changed
}
