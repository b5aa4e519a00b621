test "entries are read back as they were written, in the room that they claim" (
  drawn: List<Entry>,
  mask: u64,
) {
  // A mask of a few bits makes entries on both sides of the limit for listing.
  written = drawn
    .flat_map(it => [
      it,
      Entry { ..it, left: it.left & mask, right: it.right & 0xc000_0100_0000_0007 },
    ])
    .filter(it => it.lanes() != 0)
  var bytes = List<u8>()
  for entry in written { entry.write(edit bytes) }
  expect bytes.size == written.sum(it => it.size())

  var end = bytes.size
  for entry in reverse written { expect read_back(bytes, edit end) == entry }
}
