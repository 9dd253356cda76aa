// What the commands refuse, and the reasons that they give.
import server/scenarios { read_file_bytes, run_command, write_file }
import ../main {
  refusal, stable_line, with_program, write_game, write_saved_chains, write_two_runs,
}
import ../sketches { Sketch, small_game }

const utf16_reason = "it's in UTF-16. Save it as UTF-8"
const mark_reason = "it begins with a byte-order mark. Save it without one"
const crlf_reason = "it ends in a carriage return. Use LF line ends"

// The file without its last word.
fn truncated(file: Str) -> List<u8> {
  bytes = read_file_bytes(file) else panic("there's no such file")
  bytes[..bytes.size - 4]
}

test "a bad command line is refused" with scenarios {
  with_program(() => {
    expect run_command("find") == refusal("--snapshot: at least one is needed (see --help)")
    expect run_command("find -s a 1804")
      == refusal("--snapshot needs an address in hexadecimal, such as 0x7f3a10 (see --help)")
    expect run_command("find -s a 0x1804 -o 0x100000000")
      == refusal("--max-offset must be hexadecimal, from 0x0 to 0xffffffff (see --help)")
  })
}

test "a snapshot that can't be used is refused by name" with scenarios {
  with_program(() => {
    write_two_runs()
    write_file("short", "snapshot 1\npointer-size 8\nregion 0x0 0x8\n\n1234567")
    write_game("narrow", Sketch(4).region(0, 8, "game"))
    write_game("unnamed", Sketch(8).region(0, 8))

    expect run_command("find -s x 0x0") == refusal("x: no such file or folder")
    expect run_command("find -s short 0x0")
      == refusal("short: line 3: the file ends before this region does")
    expect run_command("find -s a 0x1804 -s b 0x2000")
      == refusal("b: 0x2000 is outside the captured memory")
    expect run_command("find -s a 0x1804 -s narrow 0x0")
      == refusal("narrow: its pointer size isn't that of the first snapshot")
    expect run_command("find -s unnamed 0x0")
      == refusal("unnamed: no region has a name, so a chain has nowhere to start")
  })
}

// A damaged header may still describe some memory, and then the search has to cope with that.
test "a snapshot with a damaged header is searched, or refused with a reason" with scenarios {
  with_program(() => {
    write_two_runs()
    var sketch = small_game([(0x100, 0x1000), (0x1010, 0x1800)])
    if each(false, true) { sketch = sketch.module(0x100, "game") }
    file = sketch.file()
    header_size = file.size - 0x1100
    byte = each(u8('0'), '4', 'f', ' ', '\n', 0xff)
    for at in 0..header_size {
      write_file("damaged", concat([file[..at], [byte], file[at + 1..]]))
      outcome = run_command("find -s a 0x1804 -s damaged 0x1804 -o 0x10")
      if outcome.exit_code == 2 {
        expect outcome.stdout == "" and outcome.stderr.starts_with("stable-paths: damaged: ")
      } else {
        expect (outcome.exit_code, outcome.stdout) == (0, stable_line)
          or (outcome.exit_code, outcome.stdout) == (1, "")
      }
    }
  })
}

test "Windows text is refused with a reason that names it" with scenarios {
  with_program(() => {
    regions = "region 0x100 0x8 game.exe\nregion 0x200 0x8 ntdll.dll\nregion 0x2000 0x10\n"
    header = "snapshot 1\npointer-size 4\n{regions}\n"
    memory = concat([[0, 0x20], List.filled(30, u8(0))])
    find = "find -s a.snap 0x2004"
    check = "check - -s a.snap 0x2004"

    write_file("a.snap", concat([header.replace("\n", "\r\n"), memory]))
    expect run_command(find) == refusal("a.snap: line 1: {crlf_reason}")

    write_file("a.snap", concat([header.replace("dll\n", "dll\r\n"), memory]))
    expect run_command(check, "\"game.exe\", 0x0, 0x4\r\n")
      == refusal("a.snap: line 4: {crlf_reason}")

    write_file("a.snap", concat(["\u{feff}", header.replace("\n", "\r\n"), memory]))
    expect run_command(find) == refusal("a.snap: line 1: {mark_reason}")

    write_file("a.snap", concat([[0xff, 0xfe], header.bytes.flat_map(byte => [byte, 0]), memory]))
    expect run_command(find) == refusal("a.snap: line 1: {utf16_reason}")
    expect run_command(check, [0xfe, 0xff, 0, '#', 0, '\n'])
      == refusal("standard input: line 1: {utf16_reason}")
  })
}

test "check refuses a snapshot as find does, even if no chain is left" with scenarios {
  with_program(() => {
    write_saved_chains()
    write_file("short", truncated("b.snap"))
    write_game("unnamed", Sketch(4).region(0x2000, 8))
    write_game("wide", Sketch(8).region(0x100, 8, "game").region(0x2000, 8))
    list = each("", `"game", 0x10c, 0x4`, `"game", 0x104, 0x4`)
    for bad in ["x 0x0", "short 0x3004", "b.snap 0x2014", "unnamed 0x2004", "wide 0x2004"] {
      marks = "-s a.snap 0x2014 -s b.snap 0x3004 -s {bad} -s y 0x0"
      outcome = run_command("check - {marks}", list)
      expect outcome.exit_code == 2 and outcome == run_command("find {marks}")
    }

    expect run_command("check saved.txt") == run_command("find")
  })
}

test "a refusal comes with no explanations" with scenarios {
  with_program(() => {
    write_saved_chains()
    write_file("b.snap", truncated("b.snap"))
    command = "check - -s a.snap 0x2014 -s b.snap 0x3004 --explain"
    expect run_command(command, `"game", 0x10c, 0x4`)
      == refusal("b.snap: line 5: the file ends before this region does")
  })
}

test "a snapshot isn't printed on a terminal" with scenarios {
  with_program(() => {
    expect run_command("simulate --seed 1", has_terminal: true).exit_code == 2
  })
}
