// How `check` reads its list, and which lists it refuses.
import server/scenarios { CommandResult, run_command, write_file }
import ../main { refusal, text_of, with_program, write_game, write_saved_chains }
import ../sketches { Sketch }

test "check reads standard input, and prints each chain once, as find would" with scenarios {
  with_program(() => {
    game = Sketch(8)
      .region(0x100, 0x10, "a, #b", words: [0x2008, 0x2000])
      .region(0x200, 0x10, "Z", words: [0, 0x2000])
      .region(0x2000, 0x10)

    write_game("a.snap", game)
    input = "# my timer\r\n\r\n  \"a, #b\",0x08 ,\t0xC \r\n\"Z\", 0x8, 0xc\n\t# \"Z\", 0x0\n"
      + "\"a, #b\", 0x8, 0xc\n\"a, #b\", 0x0, 0x4"
    expect run_command("check - -s a.snap 0x200c", input) == CommandResult {
      stdout: text_of([`"a, #b", 0x0, 0x4`, `"Z", 0x8, 0xc`, `"a, #b", 0x8, 0xc`]),
      stderr: "snapshot 1 (a.snap): 3 of 3 chains work\n",
    }
  })
}

test "a list may begin with a byte-order mark, in a file or on standard input" with scenarios {
  with_program(() => {
    write_saved_chains()
    list = "\u{feff}\"game\", 0x108, 0x4\r\n\"game\", 0x104, 0x4\r\n"
    expected = CommandResult {
      stdout: text_of([`"game", 0x104, 0x4`, `"game", 0x108, 0x4`]),
      stderr: "snapshot 1 (a.snap): 2 of 2 chains work\n",
    }

    write_file("saved.txt", list)
    expect run_command("check saved.txt -s a.snap 0x2014") == expected
    expect run_command("check - -s a.snap 0x2014", list) == expected
  })
}

test "a byte-order mark on a later line is refused" with scenarios {
  with_program(() => {
    write_saved_chains()
    write_file("saved.txt", "\u{feff}# level\n\"game\", 0x104, 0x4\n\u{feff}\"game\", 0x108, 0x4\n")
    expect run_command("check saved.txt -s a.snap 0x2014") == refusal(
      "saved.txt: line 3: expected a name in quotes, and then numbers with a comma before each"
    )
  })
}

test "a list is refused by its name and line, before any snapshot is" with scenarios {
  with_program(() => {
    write_saved_chains()
    list = "\"game\", 0x104, 0x4\n\n# next\n\n\n\"game\", 0x100, 0x100000000\n"
    reason = "line 6: an offset must be hexadecimal, from 0x0 to 0xffffffff"
    marks = each("-s a.snap 0x2014", "-s a.snap 0x9000", "-s missing 0x0")
    write_file("saved.txt", list)
    expect run_command("check saved.txt {marks}") == refusal("saved.txt: {reason}")
    expect run_command("check - {marks}", list) == refusal("standard input: {reason}")
    expect run_command("check x {marks}") == refusal("x: no such file or folder")
  })
}

test "a damaged list is checked, or refused at the damaged line" with scenarios {
  with_program(() => {
    write_saved_chains()
    first = "\"game\", 0x104, 0x4\n"
    second = `"game", 0x100, 0x4, 0x4`.bytes
    byte = each(u8('f'), '"', ',', '#', ' ', '\r', 0, 0xff)
    for at in 0..second.size {
      list = concat([first, second[..at], [byte], second[at + 1..]])
      outcome = run_command("check - -s b.snap 0x3004 --explain", list)
      if outcome.exit_code == 2 {
        expect outcome.stdout == ""
        expect outcome.stderr.starts_with("stable-paths: standard input: line 2: ")
      } else {
        expect outcome.exit_code == 0 and outcome.stdout.starts_with(first)
      }
    }
  })
}
