import random
import ./model
import ./sketches { Area, Sketch, small_game }

const usual = Limits { max_depth: 4, max_offset: 0x100, max_chains: 10, max_steps: 1000 }

fn lines_found(runs: [Run], limits: Limits = usual) -> List<Text> {
  find(runs, limits).chains.map(chain => chain.line())
}

// The chain from the first global is real. The second global reaches the value by luck.
fn lucky_run() -> Run {
  small_game([(0x100, 0x1000), (0x1010, 0x1800), (0x108, 0x17f0)]).run(0x1804)
}

fn other_run() -> Run {
  small_game([(0x100, 0x1c00), (0x1c10, 0x1400), (0x108, 0x13e0)]).run(0x1404)
}

test "a second snapshot rules out a chain that worked by luck" {
  expect lines_found([lucky_run()]) == [`"game", 0x8, 0x14`, `"game", 0x0, 0x10, 0x4`]
  expect lines_found([lucky_run(), other_run()]) == [`"game", 0x0, 0x10, 0x4`]
}

test "the limits on depth and offset are inclusive" {
  runs = [lucky_run(), other_run()]
  expect lines_found(runs, Limits { ..usual, max_depth: 2, max_offset: 0x10 }).size == 1
  expect lines_found(runs, Limits { ..usual, max_depth: 1 }) == []
  expect lines_found(runs, Limits { ..usual, max_offset: 0xf }) == []
}

test "a value that's a global needs no pointer" {
  expect lines_found([small_game([]).run(0x123)], Limits { ..usual, max_depth: 0 })
    == [`"game", 0x23`]
}

test "smaller offsets come first, wherever their global is" {
  run = small_game([(0x100, 0x1000), (0x108, 0x1020), (0x110, 0x1020)]).run(0x1020)
  expect lines_found([run], Limits { ..usual, max_depth: 1 })
    == [`"game", 0x8, 0x0`, `"game", 0x10, 0x0`, `"game", 0x0, 0x20`]
}

test "the ending says whether there may be more" {
  expect find([lucky_run()], usual).ending == :complete
  expect find([lucky_run()], Limits { ..usual, max_chains: 1 }).ending == :enough_found
}

test "a search that's cut short keeps what it found" {
  findings = find([lucky_run()], Limits { ..usual, max_steps: 3 })
  expect findings.ending == :cut_short(2)
  expect findings.chains.map(chain => chain.line()) == [`"game", 0x8, 0x14`]
}

// It takes two steps at depth 1, and four at depth 2.
test "the depths share one allowance of steps, and its last step may be used" {
  expect find([lucky_run()], Limits { ..usual, max_steps: 5 }).ending == :cut_short(2)
  expect find([lucky_run()], Limits { ..usual, max_steps: 6 }).ending == :complete
}

test "an offset can cross a wide gap, and stops at the top of the address space" {
  top: u64 = 0xffff_ffff_ffff_ff00
  below = top - 0xffff_ffff
  sketch = Sketch(8)
    .region(8, 8, "game", words: [below])
    .region(below - 1, 8)
    .region(top, 0xf8, words: [top + 8])

  expect lines_found([sketch.run(top + 9)], Limits { ..usual, max_offset: 0xffff_ffff })
    == [`"game", 0x0, 0xffffffff, 0x1`]
}

// The game has a global at each end of its 4 GB. Between them is a megabyte with this name, whose
// every word points to the value as well.
fn far_apart(name_between: Str) -> Run {
  first: u64 = 0x1_0000_0000
  Sketch(8)
    .module(first, "game")
    .region(0x1000, 8)
    .region(first, 8, "game", words: [0x1000])
    .region(first + 0x1000, 0x10_0000, name_between, words: List.filled(0x2_0000, u64(0x1000)))
    .region(first + 0xffff_fff8, 8, "game", words: [0x1000])
    .run(0x1004)
}

// Each global takes one step to find, and one to follow.
test "a gap in a module costs no steps, even if another snapshot has globals there" {
  (first, second) = each(("", ""), ("", "game"), ("game", ""), ("other", "game"))
  runs = [far_apart(first), far_apart(second)]
  findings = find(runs, Limits { ..usual, max_depth: 1, max_steps: 4 })
  expect findings.ending == :complete
  expect findings.chains.map(chain => chain.line())
    == [`"game", 0x0, 0x4`, `"game", 0xfffffff8, 0x4`]
}

// Twelve layers, each with eight pointers to the next. The last of them points at 0x1c00.
fn layers(marked: u64) -> Run {
  var words: List<(u64, u64)> = [(0x100, 0x1000)]
  for layer in 0..12 {
    start = u64(0x1000 + layer * 0x100)
    for field in 0..8 { words.push((start + u64(field * 8), start + 0x100)) }
  }

  small_game(words).run(marked)
}

test "billions of chains through the same objects take few steps" {
  limits = Limits { max_depth: 20, max_offset: 0x80, max_chains: 2, max_steps: 1000 }
  expect find([layers(0x1c00), layers(0x1c04)], limits)
    == Findings { chains: [], ending: :complete }

  findings = find([layers(0x1c04), layers(0x1c04)], limits)
  expect findings.ending == :enough_found
  expect findings.chains.map(chain => chain.offsets)
    == [[0, 0, 0, 0, 0, 0, 0, 0, 0, 0, 0, 0, 4], [0, 0, 0, 0, 0, 0, 0, 0, 0, 0, 0, 8, 4]]
}

// The object at 0x1400 is first reached by offsets too large to get on the list, and then by 0x0.
test "an object that was too costly to explore isn't remembered as a dead end" {
  words: List<(u64, u64)> = [
    (0x100, 0x1000),
    (0x108, 0x1300),
    (0x110, 0x1500),
    (0x1020, 0x1100),
    (0x1100, 0x1600),
    (0x1318, 0x1400),
    (0x1410, 0x1600),
    (0x1500, 0x1400),
    (0x1600, 0x1800),
  ]

  limits = Limits { ..usual, max_offset: 0x40, max_chains: 1 }
  expect lines_found([small_game(words).run(0x1800)], limits)
    == [`"game", 0x10, 0x0, 0x10, 0x0, 0x0`]
}

// A game of five tables, of which the first is its globals. Each pointer in a table leads to a
// record that's some distance below the next table, or below the value.
type Tables { distances: List<List<Int>> }

// Each table lists its records from the nearest, from the furthest or in no order. One is long.
// It's the first or the second, since a walk pays for a table each time that it comes to it.
fn any_tables(edit rng: random.Rng) -> Tables {
  long = rng.below(2)
  Tables {
    distances: List.filled_by(5, table => {
      (size, record_size) = if table == long { (512, 32) } else { (16, 4 * rng.below(3)) }
      var distances = List.filled_by(size, i => i * record_size)
      match rng.below(4) {
        0 => {}
        1 => rng.shuffle(edit distances)
        else => distances.reverse()
      }

      distances
    }),
  }
}

fn Tables.run(self) -> Run {
  var sketch = Sketch(4)
  var start: u64 = 0x10_0000, below: u64 = 0
  for table, distances in @distances {
    name = if table == 0 { "game" } else { "" }
    sketch.areas.push(Area { start: start - below, size: below + u64(distances.size * 4), name })
    for at, distance in distances {
      sketch.words[start + u64(at * 4)] = start + 0x10_0000 - u64(distance)
    }

    start += 0x10_0000
    below = u64(distances.max() else panic("the table is empty"))
  }

  sketch.areas.push(Area { start: start - below, size: below + 4 })
  sketch.run(start)
}

// What the offsets of the best chains add up to. A global's place in its table isn't an offset.
fn Tables.least_sums(self, count: Size) -> List<Int> {
  var chains_by_sum: List<Int> = [1]
  for table, distances in @distances {
    var longer = List.filled(chains_by_sum.size + 0x5000, 0)
    for sum, chains in chains_by_sum {
      if chains == 0 { continue }
      for at, distance in distances {
        longer[sum + distance + if table == 0 { 0 } else { at * 4 }] += chains
      }
    }

    chains_by_sum = longer
  }

  var sums = List<Int>()
  for sum, chains in chains_by_sum { sums.grow_by(min(chains, count - sums.size), sum) }
  sums
}

// These games have 33 million chains.
test "the best chains take few steps, whichever way a game orders its pointers" (seed: Int) {
  set_time_limit(120s)
  var rng = random.new(seed)
  tables = any_tables(edit rng)
  max_chains = 1 + rng.below(30_000)
  limits = Limits { max_depth: 5, max_offset: 0x5000, max_chains, max_steps: 5_000_000 }
  findings = find([tables.run()], limits)
  expect findings.ending == :enough_found
  expect findings.chains.map(chain => chain.offsets.sum()) == tables.least_sums(max_chains)
}

// A random game, and limits to search it with.
type Trial { samples: List<model.Sample>, runs: List<Run>, limits: Limits }

fn Trial.new(seed: Int) -> Trial {
  var rng = random.new(seed)
  samples = model.any_samples(edit rng, 1 + rng.below(3))
  limits = Limits {
    max_depth: rng.below(6),
    max_offset: rng.below([32, 200, 1000, 2000][rng.below(4)]),
    max_chains: 1 + rng.below([3, 20, 1_000_000][rng.below(3)]),
    max_steps: Int.max_value(),
  }

  Trial.of(samples, limits)
}

fn Trial.of(samples: [model.Sample], limits: Limits) -> Trial {
  Trial { samples, runs: samples.map(sample => sample.sketch.run(sample.marked)), limits }
}

fn Trial.all_chains(self) -> List<Chain> {
  model.all_chains(@samples, @limits.max_depth, @limits.max_offset)
}

// Returns how many chains there were.
fn Trial.compare_with_model(self) -> Int {
  expected = @all_chains()
  findings = find(@runs, @limits)
  expect findings.chains == expected.first_items(@limits.max_chains)
  expect findings.ending
    == if expected.size < @limits.max_chains { Ending.complete } else { :enough_found }
  expect propose(@runs, @limits, patience: 1) == findings
  expected.size
}

test "the search finds just what a slow model does, in the same order" (seed: Int) {
  _ = Trial(seed).compare_with_model()
}

test "the random games often have several chains that hold in several runs" {
  var rich_games = 0
  for seed in 0..300 {
    trial = Trial(seed)
    if trial.compare_with_model() > 3 and trial.runs.size > 1 { rich_games += 1 }
  }

  expect rich_games >= 30
}

// The same game, with module lines.
fn Trial.cut_up(self, seed: Int) -> Trial {
  var rng = random.new(seed)
  Trial.of(model.cut_up(@samples, edit rng), @limits)
}

// The game of a seed, with or without module lines.
fn either_trial(seed: Int) -> Trial {
  if each(false, true) { Trial(seed).cut_up(seed) } else { Trial(seed) }
}

test "the search finds just what a slow model does, however the modules are cut" (seed: Int) {
  _ = Trial(seed).cut_up(seed).compare_with_model()
}

test "cutting the modules up often rules out some of a game's chains, and leaves others" {
  var telling_games = 0
  for seed in 0..300 {
    whole = Trial(seed)
    if 0 < whole.cut_up(seed).compare_with_model() < whole.all_chains().size { telling_games += 1 }
  }

  expect telling_games >= 30
}

test "the best few of many deep chains are the model's" {
  var crowded_games = 0
  for seed in 0..300 {
    var rng = random.new(seed)
    samples = model.any_layered_samples(edit rng, 1 + rng.below(2))
    limits = Limits { max_depth: 5, max_offset: 0x38, max_chains: 1 + seed % 3, max_steps: 100_000 }
    if Trial.of(samples, limits).compare_with_model() > 10 { crowded_games += 1 }
  }

  expect crowded_games >= 100
}

test "the search agrees with the model on snapshots of megabytes" {
  var large_games = 0
  for seed in 0..12 {
    var rng = random.new(seed)
    limits = Limits { max_depth: 3, max_offset: 0x18_0000, max_chains: 50, max_steps: 100_000_000 }
    trial = Trial.of(model.any_large_samples(edit rng, 1 + seed % 2), limits)
    if trial.compare_with_model() > 3 and trial.runs[0].snapshot.memory().size > 1 << 20 {
      large_games += 1
    }
  }

  expect large_games >= 3
}

test "no slot of a large snapshot is overlooked" {
  pointer_bytes = each(u64(4), 8)
  slot_count = 100_003
  start = u64(0x40_0000)
  size = u64(slot_count) * pointer_bytes
  sketch = Sketch(pointer_bytes).region(start, size, "game", words: List.filled(slot_count, start))
  limits = Limits { max_depth: 1, max_offset: 4, max_chains: 1_000_000, max_steps: 1_000_000 }
  chains = find([sketch.run(start + 4)], limits).chains
  expect chains.size == 1 + slot_count  // The first needs no pointer.
  expect chains[1..].map(chain => Int(chain.root))
    == List.filled_by(slot_count, slot => slot * Int(pointer_bytes))
}

test "adding a snapshot never brings a chain back" (seed: Int) {
  trial = either_trial(seed)
  limits = Limits { ..trial.limits, max_chains: Int.max_value() }
  before = Set.of(lines_found(trial.runs[..1], limits))
  expect lines_found(trial.runs, limits).all(line => before.has(line))
}

test "the order of the snapshots doesn't matter" (seed: Int) {
  trial = either_trial(seed)
  expect find(trial.runs.reversed(), trial.limits) == find(trial.runs, trial.limits)
}

test "a search that misses a chain says that it was cut short" (seed: Int, steps: u8) {
  trial = either_trial(seed)
  expected = trial.all_chains()
  findings = find(trial.runs, Limits { ..trial.limits, max_steps: Int(steps) + 1 })
  if findings.ending is :cut_short(depth) {
    shallower = expected.filter(chain => chain.offsets.size < depth)
    expect findings.chains.first_items(shallower.size) == shallower
    expect findings.chains.all(chain => expected.has(chain))
  } else {
    expect findings.chains == expected.first_items(trial.limits.max_chains)
  }
}

test "the counter finds as many chains below a ceiling as the model does" (seed: Int) {
  var rng = random.new(seed)
  samples = model.any_layered_samples(edit rng, 1 + rng.below(2))
  trial = Trial.of(samples, Limits { ..usual, max_depth: 5 })
  ceiling = rng.below(0x200)
  (runs, globals, chains) = (trial.runs, shared_globals(trial.runs), trial.all_chains())
  var trails = runs.map(run => Trail(run, usual.max_offset))
  for depth in 1..=5 {
    for i, run in runs { trails[i].deepen(run) }
    count = chains.count(chain => chain.offsets.size == depth and chain.offsets.sum() < ceiling)
    var descent = Descent(runs, trails, depth, usual.max_offset, Int.max_value())
    expect count == 0 or has_enough_below(edit descent, globals, ceiling, count)
    expect not has_enough_below(edit descent, globals, ceiling, count + 1)
  }
}

test "counting chains never cuts a search short, or changes what it finds" (seed: Int) {
  var rng = random.new(seed)
  samples = model.any_layered_samples(edit rng, 1 + rng.below(2))
  trial = Trial.of(samples, Limits { ..usual, max_depth: 5, max_chains: 1 + rng.below(8) })
  patience = 1 + rng.below(3)
  best = trial.all_chains().first_items(trial.limits.max_chains)
  for max_steps in 1..400 {
    limits = Limits { ..trial.limits, max_steps }
    findings = propose(trial.runs, limits, patience)
    expect findings == propose(trial.runs, limits, endless_patience)
      or findings == Findings { chains: best, ending: :enough_found }
  }
}
