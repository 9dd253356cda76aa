// What `find` prints, what its limits are, and what it says about how the search ended.
import random
import server/scenarios { CommandResult, run_command, start_command }
import ../hex
import ../main {
  lucky_line, stable_line, text_of, with_program, write_game, write_samples, write_two_runs,
}
import ../model
import ../sketches { Sketch, small_game }

test "it prints the chains that work in all the snapshots" with scenarios {
  with_program(() => {
    write_two_runs()
    expect run_command("find -s a 0x1804 -o 0x100")
      == CommandResult { stdout: lucky_line + stable_line }
    expect run_command("find -s a 0x1804 -s b 0x1404") == CommandResult { stdout: stable_line }
  })
}

// Each snapshot spoils one global that works in all the others. Only the last global is never
// spoiled.
test "every snapshot counts, however many there are" with scenarios {
  with_program(() => {
    count = each(1, 2, 3, 4, 31)
    var command = "find -o 0x4"
    for number in 0..count {
      object = u64(0x1000 + number * 0x40)
      words = List.filled_by(count + 1, global => {
        (u64(0x100 + global * 8), if global == number { object + 8 } else { object })
      })

      write_game("{number}.snap", small_game(words))
      command.add(" -s {number}.snap {hex.format(object + 4)}")
    }

    expect run_command(command)
      == CommandResult { stdout: "\"game\", {hex.format(u64(count * 8))}, 0x4\n" }
  })
}

test "one file may be given twice, and both of its addresses count" with scenarios {
  with_program(() => {
    write_two_runs()
    expect run_command("find -s a 0x1804 -s a 0x1804 -o 0x10").stdout == stable_line
    expect run_command("find -s a 0x1804 -s a 0x1800 -o 0x10").exit_code == 1
  })
}

test "the best chains may start at the end of a table" with scenarios {
  with_program(() => {
    game = Sketch(4)
      .region(0x100, 0x10, "game", words: [0x10000, 0x10008, 0x10010, 0x10018])
      .region(0x10000, 0x2c, words: List.filled(8, u64(0)) + List.filled(3, u64(0x20000)))
      .region(0x20000, 0xc, words: [0x30000, 0x30000, 0x30000])
      .region(0x30000, 8)

    write_game("a.snap", game)
    expect run_command("find -s a.snap 0x30004 -n 5") == CommandResult {
      stdout: text_of([
        `"game", 0xc, 0x8, 0x0, 0x4`,
        `"game", 0xc, 0x8, 0x4, 0x4`,
        `"game", 0xc, 0xc, 0x0, 0x4`,
        `"game", 0x8, 0x10, 0x0, 0x4`,
        `"game", 0xc, 0x8, 0x8, 0x4`,
      ]),
      stderr: "stable-paths: stopped at the best 5, and there may be more. Raise --max-chains to look\n",
    }
  })
}

test "a chain may pass through the same object twice" with scenarios {
  with_program(() => {
    game =
      Sketch(4).region(0x100, 4, "game", words: [0x2000]).region(0x2000, 0x10, words: [0, 0x2000])
    write_game("a.snap", game)
    expect run_command("find -s a.snap 0x200c -d 3 -o 0x40") == CommandResult {
      stdout: text_of([`"game", 0x0, 0xc`, `"game", 0x0, 0x4, 0xc`, `"game", 0x0, 0x4, 0x4, 0xc`]),
    }
  })
}

test "a pointer may point at any captured byte, except at address 0" with scenarios {
  with_program(() => {
    game = Sketch(4).region(0, 8).region(0x10, 8).region(0x100, 0xc, "game", words: [0, 0xc, 1])
    write_game("a.snap", game)
    expect run_command("find -s a.snap 0x14 -o 0x40")
      == CommandResult { stdout: text_of([`"game", 0x8, 0x13`]) }
  })
}

test "an offset may lead across a gap, to a pointer that's aligned" with scenarios {
  with_program(() => {
    game = Sketch(8)
      .region(0x100, 0x10, "game", words: [0x2000, 0x2001])
      .region(0x2000, 8)
      .region(0x3000, 8, words: [0x7000])
      .region(0x7000, 8)

    write_game("a.snap", game)
    expect run_command("find -s a.snap 0x7003 -o 0xfff")
      == CommandResult { stdout: text_of([`"game", 0x8, 0xfff, 0x3`]) }
  })
}

test "it prints just what a slow model finds in random games" (seed: Int) with scenarios {
  with_program(() => {
    var rng = random.new(seed)
    var samples = model.any_samples(edit rng, 1 + rng.below(5))
    max_depth = rng.below(5)
    max_offset = rng.below(400)
    if each(false, true) { samples = model.cut_up(samples, edit rng) }
    marks = write_samples(samples).join(" ")
    command = "find -n 1000000 -d {max_depth} -o {hex.format(u64(max_offset))} {marks}"

    expected = model.all_chains(samples, max_depth, max_offset)
    outcome = run_command(command)
    expect outcome.stdout == expected.map(chain => "{chain.line()}\n").join("")
    expect outcome.exit_code == if expected.is_empty() { 1 } else { 0 }
  })
}

test "the limits are those in README.md, unless others are given" with scenarios {
  with_program(() => {
    write_two_runs()
    none_exist = "stable-paths: no chain works in every snapshot, up to depth"
    expect run_command("find -s a 0x1000 -s a 0x1001").stderr
      == "{none_exist} 5 and offset 0x1000\n"
    expect run_command("find -s a 0x1000 -s a 0x1001 -d 255 -o 0xffffffff").stderr
      == "{none_exist} 255 and offset 0xffffffff\n"

    write_game("many", small_game(List.filled_by(32, i => (u64(0x100 + i * 8), u64(0x1000)))))
    expect run_command("find -s many 0x1000").stdout.lines().size == 20
  })
}

// It would take too long to use them up here. test/steps.sh uses some of them.
test "a search gets 500,000,000 steps, unless another number is given" with scenarios {
  with_program(() => {
    help = run_command("find --help").stdout
    expect help.lines().any(line => {
      line.contains("--max-steps ") and line.ends_with(" (500000000 by default)")
    })
  })
}

test "it says when no chain exists" with scenarios {
  with_program(() => {
    write_two_runs()
    expect run_command("find -s a 0x1804 -d 3 -o 0xf") == CommandResult {
      exit_code: 1,
      stderr: "stable-paths: no chain works in every snapshot, up to depth 3 and offset 0xf\n",
    }
  })
}

test "it says when it stopped at the best few" with scenarios {
  with_program(() => {
    write_two_runs()
    expect run_command("find -s a 0x1804 -n 1") == CommandResult {
      stdout: lucky_line,
      stderr: "stable-paths: stopped at the best 1, and there may be more. Raise --max-chains to look\n",
    }
  })
}

test "it says when it was cut short, even if it had found nothing" with scenarios {
  with_program(() => {
    write_two_runs()
    (steps, depth, stdout) = each((1, 1, ""), (3, 2, lucky_line))
    expect run_command("find -s a 0x1804 -o 0x100 --max-steps {steps}") == CommandResult {
      exit_code: 3,
      stdout,
      stderr: "stable-paths: the search was cut short at depth {depth}, so chains that long or longer may be missing. Raise --max-steps, lower --max-offset or add a snapshot\n",
    }
  })
}

test "a search that's cut short prints the shorter chains" with scenarios {
  with_program(() => {
    game = Sketch(4)
      .region(0x100, 8, "game", words: [0x2000, 0x3000])
      .region(0x2000, 8, words: [0, 0x3010])
      .region(0x3000, 0x18)

    write_game("a.snap", game)
    outcome = run_command("find -s a.snap 0x3014 -o 0x40 --max-steps 3")
    expect (outcome.exit_code, outcome.stdout) == (3, text_of([`"game", 0x4, 0x14`]))
    expect outcome.stderr.contains("the search was cut short at depth 2")
  })
}

// `find … | head` closes the pipe, and the user has still seen the first chains.
test "it says that it was cut short, even if the chains couldn't all be written" with scenarios {
  with_program(() => {
    write_two_runs()
    process = start_command("find -s a 0x1804 -o 0x100 --max-steps 3")
    process.close_output()
    expect process.wait_for_exit(1s) == 2
    expect process.stderr().lines() == [
      "stable-paths: the search was cut short at depth 2, so chains that long or longer may be missing. Raise --max-steps, lower --max-offset or add a snapshot",
      "stable-paths: output was lost: standard output: it's closed",
    ]
  })
}
