import ./sketches { Sketch, slots_in, small_game }

// Returns the slots that point into the range, in the order that the index has them.
fn ReverseIndex.slots(self, low: Size, high: Size) -> List<Int> {
  var found = SlotSet(1 << 20)
  @add_pointing_into(low, high, edit found)
  entries = @buckets.join([])
  slots_in(found).sorted_by(slot => {
    entries.find_where(entry => entry & slot_mask == u64(slot)) else panic("it isn't in the index")
  })
}

test "only words that point into captured memory are indexed" {
  words: List<(u64, u64)> = [
    (0x100, 0xff),
    (0x108, 0x100),
    (0x110, 0x200),
    (0x118, 0x1fff),
    (0x120, 0x2000),
    (0x1ff8, 0x1ff),
  ]

  expect ReverseIndex(small_game(words).snapshot()).slots(0, 0x10ff) == [1, 0x21f, 3]
}

test "a snapshot with no regions has an empty index" {
  expect ReverseIndex(Sketch(8).snapshot()).buckets.is_empty()
}

test "a range may cross buckets" {
  // The one region starts at 0, so its positions are its addresses.
  edge = u64(bucket_size)
  targets = [2 * edge, edge, 1, edge - 1, edge + 1, edge]
  index = ReverseIndex(Sketch(8).region(0, 2 * edge + 8, words: targets).snapshot())
  expect index.slots(0, 2 * bucket_size) == [2, 3, 1, 5, 4, 0]
  expect index.slots(bucket_size - 1, bucket_size) == [3, 1, 5]
  expect index.slots(bucket_size + 2, 2 * bucket_size - 1) == []
}

test "the index agrees with a plain scan" (values: List<u8>, low: u8, high: u8, is_wide: Bool) {
  size = if is_wide { 8 } else { 4 }
  words = values.map(value => u64(value))
  sketch = Sketch(u64(size)).region(0, u64(256 + size * values.size), words: words)
  expected = List
    .filled_by(values.size, slot => slot)
    .filter(slot => values[slot] != 0 and low <= values[slot] <= high)
    .sorted_by(slot => values[slot])
  expect ReverseIndex(sketch.snapshot()).slots(low, high) == expected
}
