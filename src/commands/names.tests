// Which names a region may have, and what `find` does with those that a snapshot lacks.
import random
import server/scenarios { CommandResult, run_command, start_command }
import ../main { refusal, with_program, write_game }
import ../sketches { Sketch }

// Each name has one global, which points 4 bytes below the value at 0x2004.
fn game_with_names(names: [Text]) -> Sketch {
  var game = Sketch(4)
  for i, name in names {
    game = game.region(u64(0x100 + i * 0x10), 4, name, words: [0x2000])
  }

  game.region(0x2000, 8)
}

// Each snapshot has a name that they all share, and some of the others, in any order.
fn any_names(edit rng: random.Rng) -> List<Text> {
  others: List<Text> = ["game", "Game", "game.exe", "a, b", "a b", "a", "é", "Z"]
  var names = others.filter(_ => rng.chance(0.8)) + ["shared"]
  rng.shuffle(edit names)
  names
}

fn no_name_in_common(file: Str) -> CommandResult {
  refusal(
    "{file}: it leaves the snapshots with no name in common, so a chain has nowhere to start. Check the spelling, since capitals matter"
  )
}

fn not_searched(names: Str) -> Text {
  "stable-paths: not searched, since some snapshot lacks the name: {names}. Capitals matter\n"
}

fn errors_of(command: Str, is_output_lost: Bool) -> Text {
  process = start_command(command)
  if is_output_lost { process.close_output() }
  _ = process.wait_for_exit(1s)
  process.stderr()
}

test "a name needn't be ASCII" with scenarios {
  with_program(() => {
    write_game("a.snap", game_with_names(["ゲーム.exe"]))
    expect run_command("find -s a.snap 0x2004")
      == CommandResult { stdout: "\"ゲーム.exe\", 0x0, 0x4\n" }
  })
}

test "a name with a control character never gets to the terminal" with scenarios {
  with_program(() => {
    write_game("a.snap", game_with_names(["ga\u{9b}me"]))
    expect run_command("find -s a.snap 0x2004") == refusal(
      "a.snap: line 3: a name can't be empty, or have a quote, a backslash or a control character"
    )
  })
}

test "the first file that leaves no name in common is refused" with scenarios {
  with_program(() => {
    write_game("a.snap", game_with_names(["game.exe", "engine.dll"]))
    write_game("b.snap", game_with_names(["game.exe"]))
    write_game("c.snap", game_with_names(["Game.exe", "engine.dll"]))
    (a, b, c) = ("-s a.snap 0x2004", "-s b.snap 0x2004", "-s c.snap 0x2004")

    expect run_command("find {a} {b} {c}") == no_name_in_common("c.snap")
    expect run_command("find {a} {c} {b} {a}") == no_name_in_common("b.snap")
    expect run_command("find {b} {c} {a}") == no_name_in_common("c.snap")

    // One shared name is enough.
    expect run_command("find {a} {c}") == CommandResult {
      stdout: "\"engine.dll\", 0x0, 0x4\n",
      stderr: not_searched(`"Game.exe", "game.exe"`),
    }
  })
}

test "any other refusal comes before that of having no name in common" with scenarios {
  with_program(() => {
    write_game("misspelled", game_with_names(["Game"]))
    write_game("right", game_with_names(["game"]))
    write_game("unnamed", Sketch(4).region(0x2000, 8))
    write_game("wide", Sketch(8).region(0x100, 8, "game").region(0x2000, 8))
    find = "find -s right 0x2004 -s misspelled 0x2004"

    expect run_command(find) == no_name_in_common("misspelled")
    expect run_command("{find} -s x 0x0") == refusal("x: no such file or folder")
    expect run_command("{find} -s right 0x0")
      == refusal("right: 0x0 is outside the captured memory")
    expect run_command("{find} -s wide 0x2004")
      == refusal("wide: its pointer size isn't that of the first snapshot")
    expect run_command("{find} -s unnamed 0x2004")
      == refusal("unnamed: no region has a name, so a chain has nowhere to start")
  })
}

test "a misspelled module is pointed out, before any other notice" with scenarios {
  with_program(() => {
    for (file, name, heap) in [
      ("a.snap", "game.exe", u64(0x2000)),
      ("b.snap", "Game.exe", 0x3000),
    ] {
      globals = Sketch(4).region(0x100, 8, name, words: [heap]).region(0x200, 8, "ntdll.dll")
      write_game(file, globals.region(heap, 0x10))
    }

    expect run_command("find -s a.snap 0x2004 -s b.snap 0x3004") == CommandResult {
      exit_code: 1,
      stderr: not_searched(`"Game.exe", "game.exe"`)
        + "stable-paths: no chain works in every snapshot, up to depth 5 and offset 0x1000\n",
    }
  })
}

test "a name that isn't searched is listed once, however many regions and snapshots have it"
    with scenarios {
  with_program(() => {
    a = Sketch(4)
      .module(0x200, "z.dll")
      .region(0x100, 8, "game", words: [0x2000, 0x2000])
      .region(0x200, 4, "z.dll", words: [0x2000])
      .region(0x300, 4, "z.dll")
      .region(0x2000, 0x10)
    b = Sketch(4)
      .region(0x100, 8, "game", words: [0x3000, 0x3000])
      .region(0x200, 4, "z.dll", words: [0x3000])
      .region(0x3000, 0x10)
    c = Sketch(4)
      .region(0x100, 8, "game", words: [0x4000, 0x4000])
      .region(0x200, 4, "overlay.dll")
      .region(0x4000, 0x10)

    write_game("a.snap", a)
    write_game("b.snap", b)
    write_game("c.snap", c)
    expect run_command("find -s a.snap 0x2004 -s b.snap 0x3004 -s c.snap 0x4004 --fold")
      == CommandResult {
        stdout: "\"game\", 0x0..0x4, 0x4\n",
        stderr: not_searched(`"overlay.dll", "z.dll"`),
      }
  })
}

test "each name is either searched or listed, however the search ends" (seed: Int) with scenarios {
  with_program(() => {
    var rng = random.new(seed)
    games = List.filled_by(1 + rng.below(4), _ => any_names(edit rng))
    var marks = ""
    for number, names in games {
      write_game("{number}.snap", game_with_names(names))
      marks.add(" -s {number}.snap 0x2004")
    }

    all_names = Set.of(games.flat_map(names => names)).keys().sorted()
    skipped = all_names.filter(name => not games.all(names => names.has(name)))
    listed = skipped.map(name => "\"{name}\"").join(", ")
    notice = if skipped.is_empty() { "" } else { not_searched(listed) }

    // The same search, of just the first snapshot's shared names, has only the other notices.
    write_game("shared.snap", game_with_names(games[0].filter(name => not skipped.has(name))))
    limits = each("", "-n 1", "-o 0x0", "--max-steps 1")
    is_output_lost = each(false, true)
    expect errors_of("find{marks} {limits}", is_output_lost)
      == notice + errors_of("find -s shared.snap 0x2004 {limits}", is_output_lost)

    expect run_command("find{marks} -s x 0x0") == refusal("x: no such file or folder")
    expect not run_command("check -{marks}", "").stderr.contains("not searched")
  })
}
