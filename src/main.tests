// These tests run the real main on a simulated machine.
import server/scenarios { CommandResult, run_command, write_file }
import ./sketches { Area, Sketch, small_game }

// In the snapshot `a` the value is at 0x1804, and in `b` it's at 0x1404.
fn with_snapshots(scene: fn()) {
  scenarios.run(main, autostart: false, () => {
    write_file("a", small_game([(0x100, 0x1000), (0x1010, 0x1800), (0x108, 0x17f0)]).file())
    write_file("b", small_game([(0x100, 0x1c00), (0x1c10, 0x1400), (0x108, 0x13e0)]).file())
    scene()
  })
}

const lucky_line = "\"game\", 0x8, 0x14\n"
const stable_line = "\"game\", 0x0, 0x10, 0x4\n"

fn refusal(message: Str) -> CommandResult {
  CommandResult { exit_code: 2, stderr: "stable-paths: {message}\n" }
}

test "it prints the chains that work in all the snapshots" with scenarios {
  with_snapshots(() => {
    expect run_command("find -s a 0x1804 -o 0x100")
      == CommandResult { stdout: lucky_line + stable_line }
    expect run_command("find -s a 0x1804 -s b 0x1404") == CommandResult { stdout: stable_line }
  })
}

test "it says when no chain exists" with scenarios {
  with_snapshots(() => {
    expect run_command("find -s a 0x1804 -d 3 -o 0xf") == CommandResult {
      exit_code: 1,
      stderr: "stable-paths: no chain works in every snapshot, up to depth 3 and offset 0xf\n",
    }
  })
}

test "it says when it stopped at the best few" with scenarios {
  with_snapshots(() => {
    expect run_command("find -s a 0x1804 -n 1") == CommandResult {
      stdout: lucky_line,
      stderr: "stable-paths: stopped at the best 1, and there may be more. Raise --max-chains to look\n",
    }
  })
}

test "it says when it was cut short, even if it had found nothing" with scenarios {
  with_snapshots(() => {
    (steps, depth, stdout) = each((1, 1, ""), (3, 2, lucky_line))
    expect run_command("find -s a 0x1804 -o 0x100 --max-steps {steps}") == CommandResult {
      exit_code: 3,
      stdout,
      stderr: "stable-paths: the search was cut short at depth {depth}, so chains that long or longer may be missing. Raise --max-steps, lower --max-offset or add a snapshot\n",
    }
  })
}

test "a snapshot that can't be used is refused by name" with scenarios {
  with_snapshots(() => {
    globals = Area { start: 0, size: 8, name: "game" }
    write_file("short", "snapshot 1\npointer-size 8\nregion 0x0 0x8\n\n1234567")
    write_file("narrow", Sketch { areas: [globals], words: Map(), pointer_bytes: 4 }.file())
    write_file("unnamed", Sketch { areas: [Area { ..globals, name: "" }], words: Map() }.file())

    expect run_command("find -s x 0x0") == refusal("x: no such file or folder")
    expect run_command("find -s short 0x0")
      == refusal("short: line 3: the file ends before this region does")
    expect run_command("find -s a 0x1804 -s b 0x2000")
      == refusal("b: 0x2000 is outside the captured memory")
    expect run_command("find -s a 0x1804 -s narrow 0x0")
      == refusal("narrow: its pointer size isn't that of the first snapshot")
    expect run_command("find -s unnamed 0x0")
      == refusal("unnamed: no region has a name, so a chain has nowhere to start")
  })
}

test "a bad command line is refused" with scenarios {
  with_snapshots(() => {
    expect run_command("find") == refusal("--snapshot: at least one is needed (see --help)")
    expect run_command("find -s a 1804")
      == refusal("--snapshot needs an address in hexadecimal, such as 0x7f3a10 (see --help)")
    expect run_command("find -s a 0x1804 -o 0x100000000")
      == refusal("--max-offset must be hexadecimal, from 0x0 to 0xffffffff (see --help)")
  })
}

test "a snapshot isn't printed on a terminal" with scenarios {
  with_snapshots(() => {
    expect run_command("simulate --seed 1", has_terminal: true).exit_code == 2
  })
}
