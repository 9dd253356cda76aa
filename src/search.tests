import ./sketches { Area, Sketch, small_game }

const usual = Limits { max_depth: 4, max_offset: 0x100, max_chains: 10 }

fn lines_found(runs: [Run], limits: Limits = usual) -> List<Text> {
  find(runs, limits).chains.map(chain => chain.line())
}

// The chain from the first global is real. The second global reaches the value by luck.
fn lucky_run() -> Run {
  small_game([(0x100, 0x1000), (0x1010, 0x1800), (0x108, 0x17f0)]).run(0x1804)
}

fn other_run() -> Run {
  small_game([(0x100, 0x1c00), (0x1c10, 0x1400), (0x108, 0x13e0)]).run(0x1404)
}

test "a second snapshot rules out a chain that worked by luck" {
  expect lines_found([lucky_run()]) == [`"game", 0x8, 0x14`, `"game", 0x0, 0x10, 0x4`]
  expect lines_found([lucky_run(), other_run()]) == [`"game", 0x0, 0x10, 0x4`]
}

test "the limits on depth and offset are inclusive" {
  runs = [lucky_run(), other_run()]
  expect lines_found(runs, Limits { ..usual, max_depth: 2, max_offset: 0x10 }).size == 1
  expect lines_found(runs, Limits { ..usual, max_depth: 1 }) == []
  expect lines_found(runs, Limits { ..usual, max_offset: 0xf }) == []
}

test "a value that's a global needs no pointer" {
  expect lines_found([small_game([]).run(0x123)], Limits { ..usual, max_depth: 0 })
    == [`"game", 0x23`]
}

test "smaller offsets come first, wherever their global is" {
  run = small_game([(0x100, 0x1000), (0x108, 0x1020), (0x110, 0x1020)]).run(0x1020)
  expect lines_found([run], Limits { ..usual, max_depth: 1 })
    == [`"game", 0x8, 0x0`, `"game", 0x10, 0x0`, `"game", 0x0, 0x20`]
}

test "the ending says whether there may be more" {
  expect find([lucky_run()], usual).ending == :complete
  expect find([lucky_run()], Limits { ..usual, max_chains: 1 }).ending == :enough_found
}

test "an offset can cross a wide gap, and stops at the top of the address space" {
  top: u64 = 0xffff_ffff_ffff_ff00
  below = top - 0xffff_ffff
  sketch = Sketch {
    areas: [
      Area { start: 8, size: 8, name: "game" },
      Area { start: below - 1, size: 8 },
      Area { start: top, size: 0xf8 },
    ],
    words: Map.of_pairs([(u64(8), below), (top, top + 8)]),
  }

  expect lines_found([sketch.run(top + 9)], Limits { ..usual, max_offset: 0xffff_ffff })
    == [`"game", 0x0, 0xffffffff, 0x1`]
}
