import ./sketches { slots_in, small_game }

// Returns the addresses in each of the first three levels, for a snapshot from `small_game`.
fn levels_of(words: [(u64, u64)], marked: u64, max_offset: Offset) -> List<List<Int>> {
  run = small_game(words).run(marked)
  var trail = Trail(run, max_offset), levels = List<List<Int>>()
  for depth in 1..=3 {
    trail.deepen(run)
    slots = slots_in(trail.level(depth))
    levels.push(slots.map(slot => slot * 8 + if slot < 32 { 0x100 } else { 0xf00 }))
  }

  levels
}

test "each level is one pointer further from the value" {
  expect levels_of([(0x100, 0x1000), (0x1010, 0x1800)], 0x1804, 0x10) == [[0x1010], [0x100], []]
}

test "an offset is from zero to the limit" {
  words: List<(u64, u64)> = [(0x100, 0x17ef), (0x108, 0x17f0), (0x110, 0x1800), (0x118, 0x1801)]
  expect levels_of(words, 0x1800, 0x10) == [[0x108, 0x110], [], []]
}

test "a gap between regions counts toward an offset" {
  words: List<(u64, u64)> = [(0x100, 0x1f0), (0x108, 0x1ef), (0x1000, 0x1ff0)]
  expect levels_of(words, 0x1ff0, 0xe10) == [[0x1000], [0x100], []]
}

test "a slot in a loop is in more than one level" {
  expect levels_of([(0x1000, 0x1000)], 0x1008, 8) == [[0x1000], [0x1000], [0x1000]]
}
