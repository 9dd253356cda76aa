import ./sketches { Sketch, small_game }

fn from_game(root: Size, offsets: [Offset]) -> Chain {
  Chain { module_name: "game", root, offsets }
}

test "a chain is printed as an auto splitter declares it" {
  expect from_game(0x1a8, [0, 0x24]).line() == `"game", 0x1a8, 0x0, 0x24`
  expect Chain {
    module_name: "My Game.exe",
    root: 0xfe_dcba_9876_5432,
    offsets: [0xffff_ffff],
  }.line() == `"My Game.exe", 0xfedcba98765432, 0xffffffff`
}

test "a chain reads a pointer, and then adds an offset" {
  snapshot = small_game([(0x108, 0x1000), (0x1010, 0x1803)]).snapshot()
  expect from_game(9, []).follow(snapshot) == :ends_at(0x109)
  expect from_game(8, [0x10]).follow(snapshot) == :ends_at(0x1010)
  expect from_game(8, [0x10, 4]).follow(snapshot) == :ends_at(0x1807)
}

test "a chain starts inside globals that the snapshot has" {
  snapshot = small_game([(0x1000, 0x1000)]).snapshot()
  expect Chain { module_name: "other", root: 0, offsets: [] }.follow(snapshot) == :unknown_name
  expect from_game(0x100, []).follow(snapshot) == :outside_module
  expect from_game(0xf00, [0]).follow(snapshot) == :outside_module
}

test "a chain counts from its module's base, and starts inside one of that module's regions" {
  snapshot = Sketch(8)
    .module(0x100, "game")
    .region(0x110, 8, "game")
    .region(0x118, 8)
    .region(0x120, 8, "other")
    .region(0x130, 8, "game")
    .snapshot()

  for root in 0..0x40 {
    is_inside = 0x10 <= root < 0x18 or 0x30 <= root < 0x38
    expect from_game(root, []).follow(snapshot)
      == if is_inside { Outcome.ends_at(u64(0x100 + root)) } else { :outside_module }
  }
}

test "a pointer outside the captured memory isn't followed, even if its offset leads back in" {
  snapshot = small_game([(0x100, 0xfff), (0x108, 0x2000), (0x110, 0x1ff8)]).snapshot()
  expect from_game(0, [1]).follow(snapshot) == :bad_pointer(1, 0x100, :stray)
  expect from_game(8, [0]).follow(snapshot) == :bad_pointer(1, 0x108, :stray)
  expect from_game(0x10, [8, 0]).follow(snapshot) == :bad_pointer(2, 0x2000, :not_captured)
}

test "an unaligned word isn't a pointer" {
  expect from_game(1, [0]).follow(small_game([(0x100, 0x100000)]).snapshot())
    == :bad_pointer(1, 0x101, :unaligned)
}

test "null isn't a pointer, and an address doesn't wrap around" {
  top: u64 = 0xffff_ffff_ffff_ff00
  sketch = Sketch(8).region(0, 0x100, "game", words: [0, top]).region(top, 8)
  expect from_game(0, [8]).follow(sketch.snapshot()) == :bad_pointer(1, 0, :null)
  expect from_game(8, [0]).follow(sketch.snapshot()) == :ends_at(top)
  expect from_game(8, [0xff]).follow(sketch.snapshot()) == :ends_at(0xffff_ffff_ffff_ffff)
  expect from_game(8, [0x100]).follow(sketch.snapshot()) == :overflow(1)
}

test "the first thing that goes wrong is the outcome" {
  top: u64 = 0xffff_ffff_ffff_ff00
  snapshot = Sketch(8).region(top, 0x10, "game", words: [top]).snapshot()
  expect from_game(0xffff_ffff_ffff, [0]).follow(snapshot) == :outside_module
  expect from_game(0, [0x11, 0]).follow(snapshot) == :bad_pointer(2, top + 0x11, :unaligned)
  expect from_game(0, [0, 0x100, 0]).follow(snapshot) == :overflow(2)
  expect from_game(0, [0, 8, 0x100]).follow(snapshot) == :bad_pointer(3, top + 8, :null)
}

test "a sum doesn't wrap at 32 bits, even with 4-byte pointers" {
  snapshot = Sketch { ..small_game([(0x100, 0x1001)]), pointer_bytes: 4 }.snapshot()
  expect from_game(0, [0xffff_ffff]).follow(snapshot) == :ends_at(0x1_0000_1000)
  expect from_game(0, [0xffff_f0ff, 0]).follow(snapshot)
    == :bad_pointer(2, 0x1_0000_0100, :not_captured)
}

test "a stable chain has to work in every run" {
  first = small_game([(0x100, 0x1000), (0x108, 0x1000)]).run(0x1004)
  second = small_game([(0x100, 0x1800), (0x108, 0x1000)]).run(0x1804)
  expect from_game(0, [4]).is_stable([first, second])
  expect from_game(8, [4]).is_stable([first]) and not from_game(8, [4]).is_stable([first, second])
}
