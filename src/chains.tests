import ./sketches { Area, Sketch, small_game }

fn from_game(root: Size, offsets: [Offset]) -> Chain { Chain { base: "game", root, offsets } }

test "a chain is printed as an auto splitter declares it" {
  expect from_game(0x1a8, [0, 0x24]).line() == `"game", 0x1a8, 0x0, 0x24`
  expect Chain { base: "My Game.exe", root: 0xfe_dcba_9876_5432, offsets: [0xffff_ffff] }.line()
    == `"My Game.exe", 0xfedcba98765432, 0xffffffff`
}

test "a chain reads a pointer, and then adds an offset" {
  snapshot = small_game([(0x108, 0x1000), (0x1010, 0x1803)]).snapshot()
  expect from_game(9, []).follow(snapshot) == 0x109
  expect from_game(8, [0x10]).follow(snapshot) == 0x1010
  expect from_game(8, [0x10, 4]).follow(snapshot) == 0x1807
}

test "a chain starts inside globals that the snapshot has" {
  snapshot = small_game([(0x1000, 0x1000)]).snapshot()
  expect Chain { base: "other", root: 0, offsets: [] }.follow(snapshot) is none
  expect from_game(0x100, []).follow(snapshot) is none
  expect from_game(0xf00, [0]).follow(snapshot) is none
}

test "a chain counts from its module's base, and starts inside one of that module's regions" {
  snapshot = Sketch {
    bases: Map.of_pairs([("game", u64(0x100))]),
    areas: [
      Area { start: 0x110, size: 8, name: "game" },
      Area { start: 0x118, size: 8 },
      Area { start: 0x120, size: 8, name: "other" },
      Area { start: 0x130, size: 8, name: "game" },
    ],
    words: Map(),
  }.snapshot()

  for root in 0..0x40 {
    is_inside = 0x10 <= root < 0x18 or 0x30 <= root < 0x38
    expect from_game(root, []).follow(snapshot) == if is_inside { u64(0x100 + root) } else { none }
  }
}

test "a pointer outside the captured memory isn't followed, even if its offset leads back in" {
  snapshot = small_game([(0x100, 0xfff), (0x108, 0x2000), (0x110, 0x1ff8)]).snapshot()
  expect from_game(0, [1]).follow(snapshot) is none
  expect from_game(8, [0]).follow(snapshot) is none
  expect from_game(0x10, [8, 0]).follow(snapshot) is none
}

test "an unaligned word isn't a pointer" {
  expect from_game(1, [0]).follow(small_game([(0x100, 0x100000)]).snapshot()) is none
}

test "null isn't a pointer, and an address doesn't wrap around" {
  top: u64 = 0xffff_ffff_ffff_ff00
  sketch = Sketch {
    areas: [Area { start: 0, size: 0x100, name: "game" }, Area { start: top, size: 8 }],
    words: Map.of_pairs([(u64(8), top)]),
  }

  expect from_game(0, [8]).follow(sketch.snapshot()) is none
  expect from_game(8, [0]).follow(sketch.snapshot()) == top
  expect from_game(8, [0x100]).follow(sketch.snapshot()) is none
}

test "a stable chain has to work in every run" {
  first = small_game([(0x100, 0x1000), (0x108, 0x1000)]).run(0x1004)
  second = small_game([(0x100, 0x1800), (0x108, 0x1000)]).run(0x1804)
  expect from_game(0, [4]).is_stable([first, second])
  expect from_game(8, [4]).is_stable([first]) and not from_game(8, [4]).is_stable([first, second])
}
