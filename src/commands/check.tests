// Which chains `check` keeps, and what it says of each snapshot and of the chains that fail.
import random
import server/scenarios { CommandResult, run_command, start_command, write_file }
import ../hex
import ../main {
  text_of, with_program, write_game, write_samples, write_saved_chains, write_two_runs,
}
import ../model
import ../sketches { Sketch }

// The first two globals point to different objects in a.snap, and to the same one in b.snap.
fn write_scattered_ends() {
  a = Sketch(4).region(0x100, 0xc, "game", words: [0x2000, 0x2010]).region(0x2000, 0x20)
  b = Sketch(4).region(0x100, 0xc, "game", words: [0x3010, 0x3010, 0x3000]).region(0x3000, 0x20)
  write_game("a.snap", a)
  write_game("b.snap", b)
}

// Returns all that the check printed.
fn compare_check_with_model(seed: Int) -> Text {
  var rng = random.new(seed)
  var samples = model.any_samples(edit rng, 1 + rng.below(4))
  if rng.chance(0.5) { samples = model.cut_up(samples, edit rng) }
  listed = model.any_list(samples, edit rng)
  if rng.chance(0.3) {
    edit mistyped = samples[rng.below(samples.size)]
    mistyped.marked = mistyped.sketch.areas[0].start
  }

  (working, comments) = model.checked(listed, samples)
  var expected = CommandResult { exit_code: if working == "" { 1 } else { 0 }, stdout: working }
  for i, sample in samples {
    expected.stderr.add("snapshot {i + 1} ({i}.snap): {sample.tally(listed)}\n")
  }

  command = "check - {write_samples(samples).join(" ")}"
  list = listed.map(chain => chain.line()).join("\n")
  expect run_command(command, list) == expected
  expected.stdout.add(comments)
  expect run_command("{command} --explain", list) == expected
  expected.stdout + expected.stderr
}

test "check prints the saved chains that still work" with scenarios {
  with_program(() => {
    write_saved_chains()
    expect run_command("check saved.txt -s b.snap 0x3004") == CommandResult {
      stdout: text_of([`"game", 0x104, 0x4`, `"game", 0x100, 0x4, 0x4`]),
      stderr: "snapshot 1 (b.snap): 2 of 4 chains work\n",
    }
  })
}

test "the limits of find don't apply to check" with scenarios {
  with_program(() => {
    game = Sketch(4)
      .region(0x100, 4, "game", words: [0x2000])
      .region(0x2000, 4, words: [0x2000])
      .region(0x4000, 8, "lib")

    write_game("a.snap", game)
    deepest = `"game", 0x0` + ", 0x0".repeat(254) + ", 0x2005"
    write_file("saved.txt", text_of([deepest, `"game", 0x0, 0x2005`, `"lib", 0x5`]))
    expect run_command("check saved.txt -s a.snap 0x4005") == CommandResult {
      stdout: text_of([`"lib", 0x5`, `"game", 0x0, 0x2005`, deepest]),
      stderr: "snapshot 1 (a.snap): 3 of 3 chains work\n",
    }
  })
}

test "an empty list has no chain that works" with scenarios {
  with_program(() => {
    write_two_runs()
    expect run_command("check - -s a 0x1804", each("", "# nothing\n"))
      == CommandResult { exit_code: 1, stderr: "snapshot 1 (a): 0 of 0 chains work\n" }
  })
}

test "snapshots needn't share a name to be checked, and comments don't count as chains"
    with scenarios {
  with_program(() => {
    write_saved_chains()
    misspelled = Sketch(4)
      .module(0x5000, "Game")
      .region(0x3000, 0x20, words: [0, 0, 0, 0, 0, 0x3000])
      .region(0x5100, 0x10, "Game", words: [0x3010, 0x3000, 0x3010])

    write_game("b.snap", misspelled)
    command = "check - -s b.snap 0x3004 -s a.snap 0x2014 --explain"
    expect run_command(command, `"game", 0x104, 0x4`) == CommandResult {
      exit_code: 1,
      stdout: "# \"game\", 0x104, 0x4 fails in snapshot 1: no region has its name\n",
      stderr: "snapshot 1 (b.snap): 0 of 1 chains work\nsnapshot 2 (a.snap): 1 of 1 chains work\n",
    }
  })
}

test "check points out a mistyped address" with scenarios {
  with_program(() => {
    write_saved_chains()
    expect run_command("check saved.txt -s a.snap 0x2014 -s b.snap 0x3008") == CommandResult {
      exit_code: 1,
      stderr: text_of([
        "snapshot 1 (a.snap): 4 of 4 chains work",
        "snapshot 2 (b.snap): 0 of 4 chains work; the commonest end is 0x3004, for 2",
      ]),
    }
  })
}

test "a lone chain's end is no hint, even if it's listed twice" with scenarios {
  with_program(() => {
    write_scattered_ends()
    write_file("saved.txt", text_of([`"game", 0x0, 0x8`, `"game", 0x0, 0x8`]))
    expect run_command("check saved.txt -s a.snap 0x2004 --explain") == CommandResult {
      exit_code: 1,
      stdout: "# \"game\", 0x0, 0x8 fails in snapshot 1: it ends at 0x2008\n",
      stderr: "snapshot 1 (a.snap): 0 of 1 chains work\n",
    }
  })
}

test "the commonest end is only given where two chains agree" with scenarios {
  with_program(() => {
    write_scattered_ends()
    write_file("saved.txt", text_of([`"game", 0x0, 0x8`, `"game", 0x4, 0x8`, `"game", 0x8, 0x0`]))
    expect run_command("check saved.txt -s a.snap 0x2004 -s b.snap 0x3008") == CommandResult {
      exit_code: 1,
      stderr: text_of([
        "snapshot 1 (a.snap): 0 of 3 chains work",
        "snapshot 2 (b.snap): 0 of 3 chains work; the commonest end is 0x3018, for 2",
      ]),
    }
  })
}

test "a tie for the commonest end goes to the lowest address" with scenarios {
  with_program(() => {
    game = Sketch(4)
      .region(0x100, 0x10, "game", words: [0x2020, 0x2010, 0x2010, 0x2020])
      .region(0x2000, 0x28)

    write_game("a.snap", game)
    list = text_of([`"game", 0x0, 0x4`, `"game", 0x4, 0x4`, `"game", 0x8, 0x4`, `"game", 0xc, 0x4`])
    expect run_command("check - -s a.snap 0x2004", list) == CommandResult {
      exit_code: 1,
      stderr: "snapshot 1 (a.snap): 0 of 4 chains work; the commonest end is 0x2014, for 2\n",
    }
  })
}

test "check owns up to lost output, and still gives its counts" with scenarios {
  with_program(() => {
    write_saved_chains()
    process = start_command("check saved.txt -s b.snap 0x3004")
    process.close_output()
    expect process.wait_for_exit(1s) == 2
    expect process.stderr().lines() == [
      "snapshot 1 (b.snap): 2 of 4 chains work",
      "stable-paths: output was lost: standard output: it's closed",
    ]
  })
}

test "--explain says why each chain fails, and prints a valid list" with scenarios {
  with_program(() => {
    write_saved_chains()
    saved = [
      `"game", 0x100, 0x8, 0x4`,
      `"game", 0x100, 0x21, 0x4`,
      `"game", 0x100, 0x20, 0x4`,
      `"game", 0x100, 0x4, 0x4`,
      `"game", 0x10c, 0x4`,
      `"game", 0x108, 0x4`,
      `"game", 0x104, 0xffffffff`,
      `"game", 0x1004, 0x4`,
      `"Game", 0x104, 0x4`,
    ]

    write_file("saved.txt", text_of(saved))
    marks = "-s a.snap 0x2014 -s b.snap 0x3004"
    explained = run_command("check saved.txt {marks} --explain")
    expect explained == CommandResult {
      stdout: text_of([
        `"game", 0x100, 0x4, 0x4`,
        `# "Game", 0x104, 0x4 fails in snapshot 1: no region has its name`,
        `# "game", 0x108, 0x4 fails in snapshot 2: it ends at 0x3014`,
        `# "game", 0x10c, 0x4 fails in snapshot 1: pointer 1 at 0x110c points outside captured memory`,
        `# "game", 0x1004, 0x4 fails in snapshot 1: it starts outside its module`,
        `# "game", 0x104, 0xffffffff fails in snapshot 1: it ends at 0x10000200f`,
        `# "game", 0x100, 0x8, 0x4 fails in snapshot 1: pointer 2 at 0x2008 is null`,
        `# "game", 0x100, 0x20, 0x4 fails in snapshot 1: pointer 2 at 0x2020 wasn't captured`,
        `# "game", 0x100, 0x21, 0x4 fails in snapshot 1: pointer 2 at 0x2021 is unaligned`,
      ]),
      stderr: "snapshot 1 (a.snap): 2 of 9 chains work\nsnapshot 2 (b.snap): 1 of 9 chains work\n",
    }

    expect run_command("check - {marks}", explained.stdout).stdout == "\"game\", 0x100, 0x4, 0x4\n"
  })
}

test "--explain names the offset that overflows" with scenarios {
  with_program(() => {
    top: u64 = 0xffff_ffff_ffff_ff00
    write_game("top", Sketch(8).region(top, 8, "game", words: [top]))
    list = text_of([`"game", 0x0, 0x0, 0x100, 0x0`, `"game", 0x0, 0xff`])
    expect run_command("check - -s top {hex.format(top)} --explain", list).stdout == text_of([
      `# "game", 0x0, 0xff fails in snapshot 1: it ends at 0xffffffffffffffff`,
      `# "game", 0x0, 0x0, 0x100, 0x0 fails in snapshot 1: offset 2 overflows`,
    ])
  })
}

test "check prints just what a slow model does in random games" (seed: Int) with scenarios {
  with_program(() => _ = compare_check_with_model(seed))
}

// Their addresses are too low for an offset to overflow.
test "the random lists often have chains that work, and each of the other reasons" with scenarios {
  with_program(() => {
    printed = List.filled_by(100, seed => compare_check_with_model(seed))
    reasons = ["its name", "its module", "unaligned", "wasn't", "null", "points out", "ends at"]
    for words in reasons { expect printed.count(text => text.contains(words)) >= 5 }
    expect printed.count(text => text.contains("commonest end")) >= 5
    expect printed.count(text => text.starts_with("\"") and text.contains("snapshot 2")) >= 20
  })
}

test "checking what find printed is as good as searching all the snapshots" (seed: Int)
    with scenarios {
  with_program(() => {
    var rng = random.new(seed)
    var samples = model.any_samples(edit rng, 2 + rng.below(3))
    if rng.chance(0.5) { samples = model.cut_up(samples, edit rng) }
    marks = write_samples(samples)
    find = "find -n 1000000 -d {rng.below(5)} -o {hex.format(u64(rng.below(400)))}"
    searched = 1 + rng.below(marks.size - 1)

    saved = run_command("{find} {marks[..searched].join(" ")}").stdout
    checked = run_command("check - {marks[searched..].join(" ")}", saved)
    found = run_command("{find} {marks.join(" ")}")
    expect (checked.exit_code, checked.stdout) == (found.exit_code, found.stdout)
  })
}
