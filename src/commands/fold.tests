// How `--fold` joins the copies of a route, in `find` and in `check`.
import random
import server/scenarios { CommandResult, run_command, write_file }
import ../chain_lists
import ../chains { Chain }
import ../hex
import ../main { refusal, text_of, with_program, write_game, write_samples }
import ../model
import ../sketches { Sketch }

// In a.snap the value is at 0x2014. Three globals in a row lead there by one route, and a fourth by
// another. It's at 0x3014 in b.snap, and at 0x4014 in c.snap, where the outer two are null.
fn write_copies() {
  a = Sketch(8)
    .module(0x1000, "game")
    .region(0x1100, 0x20, "game", words: [0x2010, 0x2010, 0x2010, 0x2000])
    .region(0x2000, 0x20)
  b = Sketch(8)
    .module(0x5000, "game")
    .region(0x3000, 0x20)
    .region(0x5100, 0x20, "game", words: [0x3010, 0x3010, 0x3010, 0x3000])

  write_game("a.snap", a)
  write_game("b.snap", b)
  write_third_run([0, 0x4010, 0x4010, 0])
}

// Writes c.snap, whose globals hold these words.
fn write_third_run(globals: [u64]) {
  game = Sketch(8)
    .module(0x6000, "game")
    .region(0x4000, 0x20)
    .region(0x6100, u64(globals.size * 8), "game", words: globals)

  write_game("c.snap", game)
}

// The chains of a folded listing, with one from every pointer in each range.
fn unfold(listing: Str, pointer_bytes: u64) -> List<Chain> {
  var unfolded = List<Chain>()
  for line in listing.lines().filter(line => not line.starts_with("#")) {
    fields = line.split_text(", ").list()
    ends = fields[1].split_text("..").map(end => hex.parse(end) else panic("not a number"))
    chain = chain_lists.parse((fields[..1] + ["0x0"] + fields[2..]).join(", "))[0]
    for root in Int(ends[0])..=Int(ends[ends.size - 1]) by Int(pointer_bytes) {
      unfolded.push(Chain { ..chain, root })
    }
  }

  unfolded
}

// Whether two of its lines are copies, which only a gap can keep apart.
fn has_gap(listing: Str) -> Bool {
  lines = listing.lines().filter(line => not line.starts_with("#"))
  routes = lines.map(line => line.split_text(", ").list()).map(fields => fields[..1] + fields[2..])
  Set.of(routes).size < routes.size
}

// Runs the command with and without --fold, and returns the folded listing.
fn compare_fold_with_model(command: Str, input: Str, samples: [model.Sample]) -> Text {
  pointer_bytes = samples[0].sketch.pointer_bytes
  plain = run_command(command, input)
  printed = chain_lists.parse(plain.stdout)
  comments = text_of(plain.stdout.lines().filter(line => line.starts_with("#")))
  folded = run_command("{command} --fold", input)
  expect folded
    == CommandResult { ..plain, stdout: model.folded(printed, pointer_bytes) + comments }

  // Whatever the model says, no chain is lost, and a timer can start from any pointer in a range.
  offered = unfold(folded.stdout, pointer_bytes)
  expect offered.size == printed.size and printed.all(chain => offered.has(chain))
  expect offered.all(chain => samples.all(sample => sample.is_reached_by(chain)))
  folded.stdout
}

// Returns what find printed, and what check did.
fn fold_random_game(seed: Int) -> (Text, Text) {
  var rng = random.new(seed)
  var samples = model.any_samples_with_arrays(edit rng, 1 + rng.below(3))
  if rng.chance(0.5) { samples = model.cut_up(samples, edit rng) }
  marks = write_samples(samples).join(" ")
  limit = ["-n 300", "-n {1 + rng.below(10)}", "--max-steps {1 + rng.below(40)}"][rng.below(3)]
  find = "find {marks} -d {1 + rng.below(2)} -o {hex.format(u64(rng.below(400)))} {limit}"
  list = model.any_list(samples, edit rng).map(chain => chain.line()).join("\n")
  (
    compare_fold_with_model(find, "", samples),
    compare_fold_with_model("check - {marks} --explain", list, samples),
  )
}

test "--fold prints the copies of a route as one line" with scenarios {
  with_program(() => {
    write_copies()
    expect run_command("find -s a.snap 0x2014 -s b.snap 0x3014 --fold")
      == CommandResult { stdout: text_of([`"game", 0x100..0x110, 0x4`, `"game", 0x118, 0x14`]) }
  })
}

test "copies fold even if other chains stand between them" with scenarios {
  with_program(() => {
    game = Sketch(4)
      .region(0x100, 8, "game", words: [0x2000, 0x2000])
      .region(0x2000, 8, words: [0x3000, 0x3004])
      .region(0x3000, 0x10)

    write_game("a.snap", game)
    expect run_command("find --fold -s a.snap 0x3008 -o 0x40") == CommandResult {
      stdout: text_of([`"game", 0x0..0x4, 0x0, 0x8`, `"game", 0x0..0x4, 0x4, 0x4`]),
    }
  })
}

test "a chain with no copy under its own name is printed as it is" with scenarios {
  with_program(() => {
    game = Sketch(4)
      .region(0x100, 8, "a.dll", words: [0x208, 0x208])
      .region(0x200, 0x10, "game", words: [0x208])

    write_game("a.snap", game)
    expect run_command("find -s a.snap 0x20c -o 0x40 --fold") == CommandResult {
      stdout: text_of([`"game", 0xc`, `"a.dll", 0x0..0x4, 0x4`, `"game", 0x0, 0x4`]),
    }
  })
}

test "--max-chains counts chains, and not folded lines" with scenarios {
  with_program(() => {
    write_copies()
    expect run_command("find -s a.snap 0x2014 -s b.snap 0x3014 --fold -n 2") == CommandResult {
      stdout: text_of([`"game", 0x100..0x108, 0x4`]),
      stderr: "stable-paths: stopped at the best 2, and there may be more. Raise --max-chains to look\n",
    }
  })
}

test "a range never spans a pointer that fails in one of the snapshots" with scenarios {
  with_program(() => {
    write_copies()
    spoiled = each(u64(0), 0x4018, 0x9000)
    write_third_run([0x4010, spoiled, 0x4010])
    expect run_command("find -s a.snap 0x2014 -s c.snap 0x4014 --fold")
      == CommandResult { stdout: text_of([`"game", 0x100, 0x4`, `"game", 0x110, 0x4`]) }
  })
}

test "a pointer that's null in one snapshot splits a range in two" with scenarios {
  with_program(() => {
    a = Sketch(4).region(0x100, 0x14, "game", words: [0x2000; 5]).region(0x2000, 8)
    b = Sketch(4)
      .region(0x500, 0x14, "game", words: [0x3000, 0x3000, 0, 0x3000, 0x3000])
      .region(0x3000, 8)

    write_game("a.snap", a)
    write_game("b.snap", b)
    expect run_command("find -s a.snap 0x2004 -s b.snap 0x3004 --fold")
      == CommandResult { stdout: text_of([`"game", 0x0..0x4, 0x4`, `"game", 0xc..0x10, 0x4`]) }
  })
}

test "a range may cross from one of a module's regions to the next, but not over a gap"
    with scenarios {
  with_program(() => {
    game = Sketch(4)
      .module(0x100, "game")
      .region(0x100, 4, "game", words: [0x2000])
      .region(0x104, 4, "game", words: [0x2000])
      .region(0x108, 4, words: [0x2000])
      .region(0x10c, 4, "game", words: [0x2000])
      .region(0x2000, 8)

    write_game("a.snap", game)
    expect run_command("find -s a.snap 0x2004 --fold")
      == CommandResult { stdout: text_of([`"game", 0x0..0x4, 0x4`, `"game", 0xc, 0x4`]) }
  })
}

test "check folds the chains that work, and still explains and counts each one" with scenarios {
  with_program(() => {
    write_copies()
    saved = [
      `"game", 0x110, 0x4`,
      `"game", 0x118, 0x14`,
      `"game", 0x108, 0x4`,
      `"game", 0x100, 0x4`,
      `"game",0x0108,0x4`,
      `"game", 0x108, 0x8`,
      `"game", 0x110, 0x8`,
    ]

    write_file("saved.txt", text_of(saved))
    command = "check saved.txt -s a.snap 0x2014 -s c.snap 0x4014 --fold --explain"
    expect run_command(command) == CommandResult {
      stdout: text_of([
        `"game", 0x108..0x110, 0x4`,
        `# "game", 0x100, 0x4 fails in snapshot 2: pointer 1 at 0x6100 is null`,
        `# "game", 0x108, 0x8 fails in snapshot 1: it ends at 0x2018`,
        `# "game", 0x110, 0x8 fails in snapshot 1: it ends at 0x2018`,
        `# "game", 0x118, 0x14 fails in snapshot 2: pointer 1 at 0x6118 is null`,
      ]),
      stderr: "snapshot 1 (a.snap): 4 of 6 chains work\nsnapshot 2 (c.snap): 2 of 6 chains work\n",
    }
  })
}

test "check's range never spans a chain that was rejected, or wasn't listed" with scenarios {
  with_program(() => {
    write_copies()
    write_third_run([0x4010, 0, 0x4010])
    outer = text_of([`"game", 0x100, 0x4`, `"game", 0x110, 0x4`])
    expect run_command("check - -s c.snap 0x4014 --fold", outer + `"game", 0x108, 0x4`).stdout
      == outer
    expect run_command("check - -s a.snap 0x2014 --fold", outer).stdout == outer
  })
}

test "check has nothing to fold in a list with no chains" with scenarios {
  with_program(() => {
    write_game(
      "a.snap",
      Sketch(4).region(0x100, 0x14, "game", words: [0x2000; 5]).region(0x2000, 8),
    )
    expect run_command("check - -s a.snap 0x2004 --fold --explain", "# nothing saved yet\n")
      == CommandResult { exit_code: 1, stderr: "snapshot 1 (a.snap): 0 of 0 chains work\n" }
  })
}

test "check refuses to fold by two pointer sizes" with scenarios {
  with_program(() => {
    write_game(
      "a.snap",
      Sketch(4).region(0x100, 0x14, "game", words: [0x2000; 5]).region(0x2000, 8),
    )
    write_game("b.snap", Sketch(8).region(0x100, 8, "game", words: [0x2000]).region(0x2000, 8))
    expect run_command("check - -s a.snap 0x2004 -s b.snap 0x2004 --fold", "\"game\", 0x0, 0x4\n")
      == refusal("b.snap: its pointer size isn't that of the first snapshot")
  })
}

test "check refuses a line with a range" with scenarios {
  with_program(() => {
    write_copies()
    write_file("saved.txt", text_of([`"game", 0x118, 0x14`, `"game", 0x100..0x110, 0x4`]))
    expect run_command("check saved.txt -s a.snap 0x2014" + each("", " --fold")) == refusal(
      "saved.txt: line 2: the first number must be hexadecimal, from 0x0 to 0xffffffffffff"
    )
  })
}

test "--fold prints what a slow model does, and changes nothing else" (seed: Int) with scenarios {
  with_program(() => _ = fold_random_game(seed))
}

test "the random games often have copies that fold, and copies with a gap" with scenarios {
  with_program(() => {
    games = List.filled_by(50, seed => fold_random_game(seed))
    for listings in [games.map(game => game.0), games.map(game => game.1)] {
      expect listings.count(listing => listing.contains("..")) >= 10
      expect listings.count(listing => has_gap(listing)) >= 10
    }
  })
}
