// What the tests in commands/ share. They run the real main on a simulated machine.
import server/scenarios { CommandResult, write_file }
import ./model
import ./sketches { Sketch, small_game }

// Runs the scene on a machine that has the program, and no files.
pub fn with_program(scene: fn()) { scenarios.run(main, autostart: false, scene) }

pub fn write_game(file: Str, game: Sketch) { write_file(file, game.file()) }

// Writes the samples' snapshots, and returns the arguments that name each.
pub fn write_samples(samples: [model.Sample]) -> List<Text> {
  var marks = List<Text>()
  for number, sample in samples {
    write_game("{number}.snap", sample.sketch)
    marks.push("-s {number}.snap {hex.format(sample.marked)}")
  }

  marks
}

// In the snapshot `a` the value is at 0x1804, and in `b` it's at 0x1404.
pub fn write_two_runs() {
  write_game("a", small_game([(0x100, 0x1000), (0x1010, 0x1800), (0x108, 0x17f0)]))
  write_game("b", small_game([(0x100, 0x1c00), (0x1c10, 0x1400), (0x108, 0x13e0)]))
}

pub const lucky_line = "\"game\", 0x8, 0x14\n"
pub const stable_line = "\"game\", 0x0, 0x10, 0x4\n"

// The value is at 0x2014 in a.snap, and at 0x3004 in b.snap. Each has a module line.
pub fn write_saved_chains() {
  a = Sketch(4)
    .module(0x1000, "game")
    .region(0x1100, 0x10, "game", words: [0x2000, 0x2010, 0x2010, 0x7000])
    .region(0x2000, 0x20, words: [0, 0x2010])
  b = Sketch(4)
    .module(0x5000, "game")
    .region(0x3000, 0x20, words: [0, 0, 0, 0, 0, 0x3000])
    .region(0x5100, 0x10, "game", words: [0x3010, 0x3000, 0x3010])

  write_game("a.snap", a)
  write_game("b.snap", b)
  saved = [
    `"game", 0x104, 0x4`,
    `"game", 0x108, 0x4`,
    `"game", 0x100, 0x14`,
    `"game", 0x100, 0x4, 0x4`,
  ]

  write_file("saved.txt", text_of(saved))
}

pub fn refusal(message: Str) -> CommandResult {
  CommandResult { exit_code: 2, stderr: "stable-paths: {message}\n" }
}

pub fn text_of(lines: [Str]) -> Text { lines.map(line => "{line}\n").join("") }
