const words: List<Text> = ["tea", "cake"]

test "what's sealed comes back" (kind: Kind, contents: List<Text>) {
  expect unseal<List<Text>>(kind, seal(kind, contents)) == contents
}

test "a save is refused as another kind, or as other types" {
  expect unseal<List<Text>>(:model, seal(:feed, words)) fails Damaged {}
  expect unseal<List<Text>>(:feed, seal(:model, words)) fails Damaged {}
  expect unseal<List<Int>>(:feed, seal(:feed, words)) fails Damaged {}
}

test "a save is refused whichever byte is changed, and to whatever" {
  save = seal(:feed, words)
  for at in 0..save.size {
    for flipped in 1..=255 {
      var changed = copy save
      changed[at] ^= u8(flipped)
      expect unseal<List<Text>>(:feed, changed) fails Damaged {}
    }
  }
}

test "a save of the wrong length is refused, even if its checksum matches" {
  save = seal(:feed, words)
  whole = save.size - checksum_size
  longer = save[..whole] + [0]
  for size in 0..=longer.size {
    var resized = copy longer[..size]
    resized.put_le32(crc.crc32(0, resized))
    if size == whole {
      expect resized == save
    } else {
      expect unseal<List<Text>>(:feed, resized) fails Damaged {}
    }
  }
}
