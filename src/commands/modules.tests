// Where a chain starts, in snapshots that have module lines.
import server/scenarios { CommandResult, run_command }
import ../main { refusal, with_program, write_game }
import ../sketches { Sketch }

test "the first number counts from the module's base" with scenarios {
  with_program(() => {
    a = Sketch(8)
      .module(0x10000, "game")
      .region(0x14000, 0x10, "game", words: [0, 0x20000])
      .region(0x20000, 0x10)
    b = Sketch(8)
      .module(0x30000, "game")
      .region(0x1000, 0x10)
      .region(0x34000, 0x10, "game", words: [0, 0x1000])

    write_game("a.snap", a)
    write_game("b.snap", b)
    expect run_command("find -s a.snap 0x20004 -s b.snap 0x1004")
      == CommandResult { stdout: "\"game\", 0x4008, 0x4\n" }
  })
}

// The pointer at 0x200 above the base works in both, but in `a` it isn't in one of the game's
// regions.
test "snapshots may cut a module into different regions" with scenarios {
  with_program(() => {
    a = Sketch(4)
      .module(0x1000, "game")
      .region(0x1100, 8, "game", words: [0, 0x2000])
      .region(0x1108, 8, "game", words: [0x2000])
      .region(0x1200, 4, words: [0x2000])
      .region(0x2000, 0x10)
      .region(0x7000_1000, 4, "game", words: [0x2000])
    b = Sketch(4)
      .module(0x3000, "game")
      .region(0x100, 0x10)
      .region(0x3100, 0x10, "game", words: [0, 0x100, 0x100])
      .region(0x3200, 4, "game", words: [0x100])
      .region(0x7000_3000, 4, "game", words: [0x100])

    write_game("a.snap", a)
    write_game("b.snap", b)
    marks = each("-s a.snap 0x2008 -s b.snap 0x108", "-s b.snap 0x108 -s a.snap 0x2008")
    expect run_command("find {marks}") == CommandResult {
      stdout: "\"game\", 0x104, 0x8\n\"game\", 0x108, 0x8\n\"game\", 0x70000000, 0x8\n",
    }
  })
}

test "a snapshot with a module line can be compared with one without" with scenarios {
  with_program(() => {
    write_game("a.snap", Sketch(4)
      .module(0x1000, "game")
      .region(0x1010, 8, "game", words: [0x1010]))
    write_game("b.snap", Sketch(4).region(0x5000, 0x18, "game", words: [0x5010, 0, 0, 0, 0x5010]))
    marks = each("-s a.snap 0x1014 -s b.snap 0x5014", "-s b.snap 0x5014 -s a.snap 0x1014")
    expect run_command("find {marks} -d 1")
      == CommandResult { stdout: "\"game\", 0x14\n\"game\", 0x10, 0x4\n" }
  })
}

test "a region below its base is refused at its line" with scenarios {
  with_program(() => {
    game =
      Sketch(4).module(0x104, "game").region(0x100, 8, "game", words: [0, 0x2000]).region(0x2000, 8)

    write_game("a.snap", game)
    expect run_command("find -s a.snap 0x2004")
      == refusal("a.snap: line 4: the region starts below its module's base")
  })
}
