// These tests run the real main on a simulated machine.
import random
import server/scenarios { CommandResult, read_file_bytes, run_command, start_command, write_file }
import ./model
import ./sketches { Sketch, small_game }

// Runs the scene on a machine that has the program, and no files.
pub fn with_program(scene: fn()) { scenarios.run(main, autostart: false, scene) }

// In the snapshot `a` the value is at 0x1804, and in `b` it's at 0x1404.
pub fn write_two_runs() {
  write_game("a", small_game([(0x100, 0x1000), (0x1010, 0x1800), (0x108, 0x17f0)]))
  write_game("b", small_game([(0x100, 0x1c00), (0x1c10, 0x1400), (0x108, 0x13e0)]))
}

pub fn write_game(file: Str, game: Sketch) { write_file(file, game.file()) }

pub const lucky_line = "\"game\", 0x8, 0x14\n"
pub const stable_line = "\"game\", 0x0, 0x10, 0x4\n"

pub fn refusal(message: Str) -> CommandResult {
  CommandResult { exit_code: 2, stderr: "stable-paths: {message}\n" }
}

test "a snapshot that can't be used is refused by name" with scenarios {
  with_program(() => {
    write_two_runs()
    write_file("short", "snapshot 1\npointer-size 8\nregion 0x0 0x8\n\n1234567")
    write_game("narrow", Sketch(4).region(0, 8, "game"))
    write_game("unnamed", Sketch(8).region(0, 8))

    expect run_command("find -s x 0x0") == refusal("x: no such file or folder")
    expect run_command("find -s short 0x0")
      == refusal("short: line 3: the file ends before this region does")
    expect run_command("find -s a 0x1804 -s b 0x2000")
      == refusal("b: 0x2000 is outside the captured memory")
    expect run_command("find -s a 0x1804 -s narrow 0x0")
      == refusal("narrow: its pointer size isn't that of the first snapshot")
    expect run_command("find -s unnamed 0x0")
      == refusal("unnamed: no region has a name, so a chain has nowhere to start")
  })
}

// A damaged header may still describe some memory, and then the search has to cope with that.
test "a snapshot with a damaged header is searched, or refused with a reason" with scenarios {
  with_program(() => {
    write_two_runs()
    var sketch = small_game([(0x100, 0x1000), (0x1010, 0x1800)])
    if each(false, true) { sketch = sketch.module(0x100, "game") }
    file = sketch.file()
    header_size = file.size - 0x1100
    byte = each(u8('0'), '4', 'f', ' ', '\n', 0xff)
    for at in 0..header_size {
      write_file("damaged", concat([file[..at], [byte], file[at + 1..]]))
      outcome = run_command("find -s a 0x1804 -s damaged 0x1804 -o 0x10")
      if outcome.exit_code == 2 {
        expect outcome.stdout == "" and outcome.stderr.starts_with("stable-paths: damaged: ")
      } else {
        expect (outcome.exit_code, outcome.stdout) == (0, stable_line)
          or (outcome.exit_code, outcome.stdout) == (1, "")
      }
    }
  })
}

const utf16_reason = "it's in UTF-16. Save it as UTF-8"
const mark_reason = "it begins with a byte-order mark. Save it without one"
const crlf_reason = "it ends in a carriage return. Use LF line ends"

test "Windows text is refused with a reason that names it" with scenarios {
  with_program(() => {
    regions = "region 0x100 0x8 game.exe\nregion 0x200 0x8 ntdll.dll\nregion 0x2000 0x10\n"
    header = "snapshot 1\npointer-size 4\n{regions}\n"
    memory = concat([[0, 0x20], List.filled(30, u8(0))])
    find = "find -s a.snap 0x2004"
    check = "check - -s a.snap 0x2004"

    write_file("a.snap", concat([header.replace("\n", "\r\n"), memory]))
    expect run_command(find) == refusal("a.snap: line 1: {crlf_reason}")

    write_file("a.snap", concat([header.replace("dll\n", "dll\r\n"), memory]))
    expect run_command(check, "\"game.exe\", 0x0, 0x4\r\n")
      == refusal("a.snap: line 4: {crlf_reason}")

    write_file("a.snap", concat(["\u{feff}", header.replace("\n", "\r\n"), memory]))
    expect run_command(find) == refusal("a.snap: line 1: {mark_reason}")

    write_file("a.snap", concat([[0xff, 0xfe], header.bytes.flat_map(byte => [byte, 0]), memory]))
    expect run_command(find) == refusal("a.snap: line 1: {utf16_reason}")
    expect run_command(check, [0xfe, 0xff, 0, '#', 0, '\n'])
      == refusal("standard input: line 1: {utf16_reason}")
  })
}

test "a bad command line is refused" with scenarios {
  with_program(() => {
    expect run_command("find") == refusal("--snapshot: at least one is needed (see --help)")
    expect run_command("find -s a 1804")
      == refusal("--snapshot needs an address in hexadecimal, such as 0x7f3a10 (see --help)")
    expect run_command("find -s a 0x1804 -o 0x100000000")
      == refusal("--max-offset must be hexadecimal, from 0x0 to 0xffffffff (see --help)")
  })
}

test "a snapshot isn't printed on a terminal" with scenarios {
  with_program(() => {
    expect run_command("simulate --seed 1", has_terminal: true).exit_code == 2
  })
}

pub fn text_of(lines: [Str]) -> Text { lines.map(line => "{line}\n").join("") }

// The value is at 0x2014 in a.snap, and at 0x3004 in b.snap. Each has a module line.
fn write_saved_chains() {
  a = Sketch(4)
    .module(0x1000, "game")
    .region(0x1100, 0x10, "game", words: [0x2000, 0x2010, 0x2010, 0x7000])
    .region(0x2000, 0x20, words: [0, 0x2010])
  b = Sketch(4)
    .module(0x5000, "game")
    .region(0x3000, 0x20, words: [0, 0, 0, 0, 0, 0x3000])
    .region(0x5100, 0x10, "game", words: [0x3010, 0x3000, 0x3010])

  write_game("a.snap", a)
  write_game("b.snap", b)
  saved = [
    `"game", 0x104, 0x4`,
    `"game", 0x108, 0x4`,
    `"game", 0x100, 0x14`,
    `"game", 0x100, 0x4, 0x4`,
  ]

  write_file("saved.txt", text_of(saved))
}

// The file without its last word.
fn truncated(file: Str) -> List<u8> {
  bytes = read_file_bytes(file) else panic("there's no such file")
  bytes[..bytes.size - 4]
}

test "check prints the saved chains that still work" with scenarios {
  with_program(() => {
    write_saved_chains()
    expect run_command("check saved.txt -s b.snap 0x3004") == CommandResult {
      stdout: text_of([`"game", 0x104, 0x4`, `"game", 0x100, 0x4, 0x4`]),
      stderr: "snapshot 1 (b.snap): 2 of 4 chains work\n",
    }
  })
}

test "check reads standard input, and prints each chain once, as find would" with scenarios {
  with_program(() => {
    game = Sketch(8)
      .region(0x100, 0x10, "a, #b", words: [0x2008, 0x2000])
      .region(0x200, 0x10, "Z", words: [0, 0x2000])
      .region(0x2000, 0x10)

    write_game("a.snap", game)
    input = "# my timer\r\n\r\n  \"a, #b\",0x08 ,\t0xC \r\n\"Z\", 0x8, 0xc\n\t# \"Z\", 0x0\n"
      + "\"a, #b\", 0x8, 0xc\n\"a, #b\", 0x0, 0x4"
    expect run_command("check - -s a.snap 0x200c", input) == CommandResult {
      stdout: text_of([`"a, #b", 0x0, 0x4`, `"Z", 0x8, 0xc`, `"a, #b", 0x8, 0xc`]),
      stderr: "snapshot 1 (a.snap): 3 of 3 chains work\n",
    }
  })
}

test "check points out a mistyped address" with scenarios {
  with_program(() => {
    write_saved_chains()
    expect run_command("check saved.txt -s a.snap 0x2014 -s b.snap 0x3008") == CommandResult {
      exit_code: 1,
      stderr: text_of([
        "snapshot 1 (a.snap): 4 of 4 chains work",
        "snapshot 2 (b.snap): 0 of 4 chains work; the commonest end is 0x3004, for 2",
      ]),
    }
  })
}

// The first two globals point to different objects in a.snap, and to the same one in b.snap.
fn write_scattered_ends() {
  a = Sketch(4).region(0x100, 0xc, "game", words: [0x2000, 0x2010]).region(0x2000, 0x20)
  b = Sketch(4).region(0x100, 0xc, "game", words: [0x3010, 0x3010, 0x3000]).region(0x3000, 0x20)
  write_game("a.snap", a)
  write_game("b.snap", b)
}

test "a lone chain's end is no hint, even if it's listed twice" with scenarios {
  with_program(() => {
    write_scattered_ends()
    write_file("saved.txt", text_of([`"game", 0x0, 0x8`, `"game", 0x0, 0x8`]))
    expect run_command("check saved.txt -s a.snap 0x2004 --explain") == CommandResult {
      exit_code: 1,
      stdout: "# \"game\", 0x0, 0x8 fails in snapshot 1: it ends at 0x2008\n",
      stderr: "snapshot 1 (a.snap): 0 of 1 chains work\n",
    }
  })
}

test "the commonest end is only given where two chains agree" with scenarios {
  with_program(() => {
    write_scattered_ends()
    write_file("saved.txt", text_of([`"game", 0x0, 0x8`, `"game", 0x4, 0x8`, `"game", 0x8, 0x0`]))
    expect run_command("check saved.txt -s a.snap 0x2004 -s b.snap 0x3008") == CommandResult {
      exit_code: 1,
      stderr: text_of([
        "snapshot 1 (a.snap): 0 of 3 chains work",
        "snapshot 2 (b.snap): 0 of 3 chains work; the commonest end is 0x3018, for 2",
      ]),
    }
  })
}

test "the limits of find don't apply to check" with scenarios {
  with_program(() => {
    game = Sketch(4)
      .region(0x100, 4, "game", words: [0x2000])
      .region(0x2000, 4, words: [0x2000])
      .region(0x4000, 8, "lib")

    write_game("a.snap", game)
    deepest = `"game", 0x0` + ", 0x0".repeat(254) + ", 0x2005"
    write_file("saved.txt", text_of([deepest, `"game", 0x0, 0x2005`, `"lib", 0x5`]))
    expect run_command("check saved.txt -s a.snap 0x4005") == CommandResult {
      stdout: text_of([`"lib", 0x5`, `"game", 0x0, 0x2005`, deepest]),
      stderr: "snapshot 1 (a.snap): 3 of 3 chains work\n",
    }
  })
}

test "an empty list has no chain that works" with scenarios {
  with_program(() => {
    write_two_runs()
    expect run_command("check - -s a 0x1804", each("", "# nothing\n"))
      == CommandResult { exit_code: 1, stderr: "snapshot 1 (a): 0 of 0 chains work\n" }
  })
}

test "a list is refused by its name and line, before any snapshot is" with scenarios {
  with_program(() => {
    write_saved_chains()
    list = "\"game\", 0x104, 0x4\n\n# next\n\n\n\"game\", 0x100, 0x100000000\n"
    reason = "line 6: an offset must be hexadecimal, from 0x0 to 0xffffffff"
    marks = each("-s a.snap 0x2014", "-s a.snap 0x9000", "-s missing 0x0")
    write_file("saved.txt", list)
    expect run_command("check saved.txt {marks}") == refusal("saved.txt: {reason}")
    expect run_command("check - {marks}", list) == refusal("standard input: {reason}")
    expect run_command("check x {marks}") == refusal("x: no such file or folder")
  })
}

test "check refuses a snapshot as find does, even if no chain is left" with scenarios {
  with_program(() => {
    write_saved_chains()
    write_file("short", truncated("b.snap"))
    write_game("unnamed", Sketch(4).region(0x2000, 8))
    write_game("wide", Sketch(8).region(0x100, 8, "game").region(0x2000, 8))
    list = each("", `"game", 0x10c, 0x4`, `"game", 0x104, 0x4`)
    for bad in ["x 0x0", "short 0x3004", "b.snap 0x2014", "unnamed 0x2004", "wide 0x2004"] {
      marks = "-s a.snap 0x2014 -s b.snap 0x3004 -s {bad} -s y 0x0"
      outcome = run_command("check - {marks}", list)
      expect outcome.exit_code == 2 and outcome == run_command("find {marks}")
    }

    expect run_command("check saved.txt") == run_command("find")
  })
}

test "check owns up to lost output, and still gives its counts" with scenarios {
  with_program(() => {
    write_saved_chains()
    process = start_command("check saved.txt -s b.snap 0x3004")
    process.close_output()
    expect process.wait_for_exit(1s) == 2
    expect process.stderr().lines() == [
      "snapshot 1 (b.snap): 2 of 4 chains work",
      "stable-paths: output was lost: standard output: it's closed",
    ]
  })
}

test "--explain says why each chain fails, and prints a valid list" with scenarios {
  with_program(() => {
    write_saved_chains()
    saved = [
      `"game", 0x100, 0x8, 0x4`,
      `"game", 0x100, 0x21, 0x4`,
      `"game", 0x100, 0x20, 0x4`,
      `"game", 0x100, 0x4, 0x4`,
      `"game", 0x10c, 0x4`,
      `"game", 0x108, 0x4`,
      `"game", 0x104, 0xffffffff`,
      `"game", 0x1004, 0x4`,
      `"Game", 0x104, 0x4`,
    ]

    write_file("saved.txt", text_of(saved))
    marks = "-s a.snap 0x2014 -s b.snap 0x3004"
    explained = run_command("check saved.txt {marks} --explain")
    expect explained == CommandResult {
      stdout: text_of([
        `"game", 0x100, 0x4, 0x4`,
        `# "Game", 0x104, 0x4 fails in snapshot 1: no region has its name`,
        `# "game", 0x108, 0x4 fails in snapshot 2: it ends at 0x3014`,
        `# "game", 0x10c, 0x4 fails in snapshot 1: pointer 1 at 0x110c points outside captured memory`,
        `# "game", 0x1004, 0x4 fails in snapshot 1: it starts outside its module`,
        `# "game", 0x104, 0xffffffff fails in snapshot 1: it ends at 0x10000200f`,
        `# "game", 0x100, 0x8, 0x4 fails in snapshot 1: pointer 2 at 0x2008 is null`,
        `# "game", 0x100, 0x20, 0x4 fails in snapshot 1: pointer 2 at 0x2020 wasn't captured`,
        `# "game", 0x100, 0x21, 0x4 fails in snapshot 1: pointer 2 at 0x2021 is unaligned`,
      ]),
      stderr: "snapshot 1 (a.snap): 2 of 9 chains work\nsnapshot 2 (b.snap): 1 of 9 chains work\n",
    }

    expect run_command("check - {marks}", explained.stdout).stdout == "\"game\", 0x100, 0x4, 0x4\n"
  })
}

test "snapshots needn't share a name to be checked, and comments don't count as chains"
    with scenarios {
  with_program(() => {
    write_saved_chains()
    misspelled = Sketch(4)
      .module(0x5000, "Game")
      .region(0x3000, 0x20, words: [0, 0, 0, 0, 0, 0x3000])
      .region(0x5100, 0x10, "Game", words: [0x3010, 0x3000, 0x3010])

    write_game("b.snap", misspelled)
    command = "check - -s b.snap 0x3004 -s a.snap 0x2014 --explain"
    expect run_command(command, `"game", 0x104, 0x4`) == CommandResult {
      exit_code: 1,
      stdout: "# \"game\", 0x104, 0x4 fails in snapshot 1: no region has its name\n",
      stderr: "snapshot 1 (b.snap): 0 of 1 chains work\nsnapshot 2 (a.snap): 1 of 1 chains work\n",
    }
  })
}

test "--explain names the offset that overflows" with scenarios {
  with_program(() => {
    top: u64 = 0xffff_ffff_ffff_ff00
    write_game("top", Sketch(8).region(top, 8, "game", words: [top]))
    list = text_of([`"game", 0x0, 0x0, 0x100, 0x0`, `"game", 0x0, 0xff`])
    expect run_command("check - -s top {hex.format(top)} --explain", list).stdout == text_of([
      `# "game", 0x0, 0xff fails in snapshot 1: it ends at 0xffffffffffffffff`,
      `# "game", 0x0, 0x0, 0x100, 0x0 fails in snapshot 1: offset 2 overflows`,
    ])
  })
}

test "a refusal comes with no explanations" with scenarios {
  with_program(() => {
    write_saved_chains()
    write_file("b.snap", truncated("b.snap"))
    command = "check - -s a.snap 0x2014 -s b.snap 0x3004 --explain"
    expect run_command(command, `"game", 0x10c, 0x4`)
      == refusal("b.snap: line 5: the file ends before this region does")
  })
}

// Writes the samples' snapshots, and returns the arguments that name each.
pub fn write_samples(samples: [model.Sample]) -> List<Text> {
  var marks = List<Text>()
  for number, sample in samples {
    write_game("{number}.snap", sample.sketch)
    marks.push("-s {number}.snap {hex.format(sample.marked)}")
  }

  marks
}

// Returns all that the check printed.
fn compare_check_with_model(seed: Int) -> Text {
  var rng = random.new(seed)
  var samples = model.any_samples(edit rng, 1 + rng.below(4))
  if rng.chance(0.5) { samples = model.cut_up(samples, edit rng) }
  listed = model.any_list(samples, edit rng)
  if rng.chance(0.3) {
    edit mistyped = samples[rng.below(samples.size)]
    mistyped.marked = mistyped.sketch.areas[0].start
  }

  (working, comments) = model.checked(listed, samples)
  var expected = CommandResult { exit_code: if working == "" { 1 } else { 0 }, stdout: working }
  for i, sample in samples {
    expected.stderr.add("snapshot {i + 1} ({i}.snap): {sample.tally(listed)}\n")
  }

  command = "check - {write_samples(samples).join(" ")}"
  list = listed.map(chain => chain.line()).join("\n")
  expect run_command(command, list) == expected
  expected.stdout.add(comments)
  expect run_command("{command} --explain", list) == expected
  expected.stdout + expected.stderr
}

test "check prints just what a slow model does in random games" (seed: Int) with scenarios {
  with_program(() => _ = compare_check_with_model(seed))
}

// Their addresses are too low for an offset to overflow.
test "the random lists often have chains that work, and each of the other reasons" with scenarios {
  with_program(() => {
    printed = List.filled_by(100, seed => compare_check_with_model(seed))
    reasons = ["its name", "its module", "unaligned", "wasn't", "null", "points out", "ends at"]
    for words in reasons { expect printed.count(text => text.contains(words)) >= 5 }
    expect printed.count(text => text.contains("commonest end")) >= 5
    expect printed.count(text => text.starts_with("\"") and text.contains("snapshot 2")) >= 20
  })
}

test "checking what find printed is as good as searching all the snapshots" (seed: Int)
    with scenarios {
  with_program(() => {
    var rng = random.new(seed)
    var samples = model.any_samples(edit rng, 2 + rng.below(3))
    if rng.chance(0.5) { samples = model.cut_up(samples, edit rng) }
    marks = write_samples(samples)
    find = "find -n 1000000 -d {rng.below(5)} -o {hex.format(u64(rng.below(400)))}"
    searched = 1 + rng.below(marks.size - 1)

    saved = run_command("{find} {marks[..searched].join(" ")}").stdout
    checked = run_command("check - {marks[searched..].join(" ")}", saved)
    found = run_command("{find} {marks.join(" ")}")
    expect (checked.exit_code, checked.stdout) == (found.exit_code, found.stdout)
  })
}

test "a damaged list is checked, or refused at the damaged line" with scenarios {
  with_program(() => {
    write_saved_chains()
    first = "\"game\", 0x104, 0x4\n"
    second = `"game", 0x100, 0x4, 0x4`.bytes
    byte = each(u8('f'), '"', ',', '#', ' ', '\r', 0, 0xff)
    for at in 0..second.size {
      list = concat([first, second[..at], [byte], second[at + 1..]])
      outcome = run_command("check - -s b.snap 0x3004 --explain", list)
      if outcome.exit_code == 2 {
        expect outcome.stdout == ""
        expect outcome.stderr.starts_with("stable-paths: standard input: line 2: ")
      } else {
        expect outcome.exit_code == 0 and outcome.stdout.starts_with(first)
      }
    }
  })
}

test "a list may begin with a byte-order mark, in a file or on standard input" with scenarios {
  with_program(() => {
    write_saved_chains()
    list = "\u{feff}\"game\", 0x108, 0x4\r\n\"game\", 0x104, 0x4\r\n"
    expected = CommandResult {
      stdout: text_of([`"game", 0x104, 0x4`, `"game", 0x108, 0x4`]),
      stderr: "snapshot 1 (a.snap): 2 of 2 chains work\n",
    }

    write_file("saved.txt", list)
    expect run_command("check saved.txt -s a.snap 0x2014") == expected
    expect run_command("check - -s a.snap 0x2014", list) == expected
  })
}

test "a byte-order mark on a later line is refused" with scenarios {
  with_program(() => {
    write_saved_chains()
    write_file("saved.txt", "\u{feff}# level\n\"game\", 0x104, 0x4\n\u{feff}\"game\", 0x108, 0x4\n")
    expect run_command("check saved.txt -s a.snap 0x2014") == refusal(
      "saved.txt: line 3: expected a name in quotes, and then numbers with a comma before each"
    )
  })
}
