// The command line: reads the snapshots, searches them or checks a list, and prints the result.
import cli
import cores
import io
import system
import ./chain_lists
import ./chains { Chain, Offset, Run, is_best_first }
import ./checks { Checklist }
import ./hex
import ./reports { Report }
import ./search { Count, Depth }
import ./shared_names
import ./simulated_game { CrowdSize }
import ./snapshot_files
import ./snapshots { PointerSize }

part proofs/main

// Finds chains of pointers that reach the same game value in every run.
type Command =
  | find(Find)          // print the chains that work in all the snapshots, best first
  | check(Check)        // print the chains of a saved list that still work in all the snapshots
  | simulate(Simulate)  // print a snapshot of a simulated game, and say where its level is

type Marks = List<(cli.File, Address)> where it.size > 0, "at least one is needed"

data Find {
  marks: Marks,  // a snapshot, and the value's address in it. Give one for each run
  max_depth: Depth = 5,  // the most pointers in a chain
  max_offset: MaxOffset = MaxOffset { bytes: 0x1000 },  // the most that's added to a pointer
  max_chains: Count = 20,  // print this many of the best chains
  max_steps: Count = 500_000_000,  // give up after this much work
  fold: Bool,  // print chains that differ only in starting at adjacent pointers as one line
}

data Check {
  list: cli.FileOrDash,  // chains as find prints them, or - for standard input
  marks: Marks,  // a snapshot, and the value's address in it. Give one for each run
  explain: Bool,  // add a comment for each chain that fails, which says why
  fold: Bool,  // print chains that differ only in starting at adjacent pointers as one line
}

data Simulate {
  seed: Int,                    // which run of the game to capture
  objects: CrowdSize = 20_000,  // how many entities and assets it has
}

Command is cli.Cli
Simulate is cli.Cli

Find is cli.Cli {
  marks as "-s --snapshot FILE ADDRESS",
  max_depth as "-d --max-depth",
  max_offset as "-o --max-offset HEX",
  max_chains as "-n --max-chains"
}

Check is cli.Cli { list as "LIST", marks as "-s --snapshot FILE ADDRESS" }

type Address { value: u64 }

Address is Shown {
  fn text(self) -> Text { hex.format(@value) }
}

Address is FromText {
  misfit = "needs an address in hexadecimal, such as 0x7f3a10"
  fn read(text: Str) -> Address? { Address { value: try hex.parse(text) } }
}

type MaxOffset { bytes: Offset }

MaxOffset is Shown {
  fn text(self) -> Text { hex.format(u64(@bytes)) }
}

MaxOffset is FromText {
  misfit = "must be hexadecimal, from 0x0 to 0xffffffff"
  fn read(text: Str) -> MaxOffset? {
    MaxOffset { bytes: u32.of(try hex.parse(text)) else return none }
  }
}

// The message says which input was wrong, and why.
type Refusal { message: Text }

// Whether the run has the snapshot that was read from this file, and this address in it.
spec fn was_loaded(run: Run, file: cli.File, marked: Address) -> Bool {
  run.marked == marked.value and any io.read(path, _) returned contents {
    path == file.path() and snapshot_files.is_read_from(run.snapshot, contents)
  }
}

// Whether there's a run for each snapshot that the user supplied, and no other.
spec fn were_all_loaded(runs: [Run], marks: [(cli.File, Address)]) -> Bool {
  runs.size == marks.size
    and every i in 0..marks.size { was_loaded(runs[i], marks[i].0, marks[i].1) }
}

// `pointer_size` is that of the snapshots before this one, if there are any.
fn load_run(file: cli.File, marked: Address, pointer_size: PointerSize?) -> Run {
  claim if succeeds { was_loaded(result, file, marked) }

  bytes = io.read(file.path()) catch e { fail Refusal { message: "{e.unquoted()}" } }
  snapshot = snapshot_files.parse(bytes) catch damaged {
    fail Refusal { message: "{file.text()}: line {damaged.line}: {damaged.problem.message}" }
  }

  if not snapshot.is_captured(marked.value) {
    fail Refusal { message: "{file.text()}: {marked} is outside the captured memory" }
  }

  if snapshot.regions.all(region => region.name is none) {
    fail Refusal { message: "{file.text()}: no region has a name, so a chain has nowhere to start" }
  }

  if pointer_size is some(expected) and snapshot.pointer_size != expected {
    fail Refusal { message: "{file.text()}: its pointer size isn't that of the first snapshot" }
  }

  Run { snapshot, marked: marked.value }
}

fn load_runs(marks: Marks) -> List<Run> {
  claim if succeeds {
    were_all_loaded(result, marks)
      and search.can_be_compared(result)
      and shared_names.share_a_name(result, result.size)
  }

  var runs = List<Run>()
  for done, (file, marked) in marks {
    invariant were_all_loaded(runs, marks[..done])
    invariant runs.is_empty() or search.can_be_compared(runs)

    runs.push(load_run(file, marked, runs.first()?.snapshot.pointer_size))
  }

  // This waits until every file has been read, since any other refusal comes first.
  if shared_names.first_without_shared_name(runs) is some(index) {
    fail Refusal {
      message: "{marks[index].0.text()}: it leaves the snapshots with no name in common, so a chain has nowhere to start. Check the spelling, since capitals matter",
    }
  }

  runs
}

fn find_chains(options: Find) -> u8 {
  // The search gets every snapshot, and the user's own limits.
  claim before search.find(runs, limits) {
    were_all_loaded(runs, options.marks)
      and shared_names.share_a_name(runs, runs.size)
      and limits.max_depth == options.max_depth
      and limits.max_offset == options.max_offset.bytes
      and limits.max_chains == options.max_chains
      and limits.max_steps == options.max_steps
  }

  // It prints just the chains that were found, and its exit code says how the search ended.
  claim if succeeds {
    any search.find(runs, _) returned findings {
      io.printed()
          == reports.listing_of(findings.chains, runs[0].snapshot.pointer_size, options.fold)
        and result is 0 | 1 | 3
        and (result == 3) == (findings.ending is :cut_short(_))
        and (result == 1) == (findings.ending == :complete and findings.chains.size == 0)
    }
  }

  // It doesn't start a search that leaves out a name until it has listed them all.
  claim before search.find(runs, _) {
    (every name: Text { not shared_names.is_left_out(name, runs) })
      or any reports.describe_left_out(names) returned notice {
        say(notice) called
          and every name: Text { names.has(name) == shared_names.is_left_out(name, runs) }
      }
  }

  // It owns up to a search that wasn't complete, whatever else goes wrong.
  claim after search.find(_, _) returned findings {
    findings.ending == :complete or Log.line called
  }

  claim after reports.describe(_, _, _, _) returned report {
    every notice in report.notices { notice is :message(message) and say(message) called }
  }

  limits = search.Limits {
    max_depth: options.max_depth,
    max_offset: options.max_offset.bytes,
    max_chains: options.max_chains,
    max_steps: options.max_steps,
  }

  runs = load_runs(options.marks)
  left_out = shared_names.names_left_out(runs)
  if not left_out.is_empty() { say(reports.describe_left_out(left_out)) }
  pointer_size = runs[0].snapshot.pointer_size
  deliver(reports.describe(search.find(runs, limits), limits, pointer_size, options.fold))
}

fn load_list(list: cli.FileOrDash) -> List<Chain> {
  claim if succeeds {
    is_best_first(result) and any io.Reader.read_all(_, _) returned contents {
      chain_lists.parse(contents) returns listed and result == listed
    }
  }

  bytes = io.reader_or_stdin(list.path()).read_all() catch e {
    fail Refusal { message: "{e.unquoted()}" }
  }

  chain_lists.parse(bytes) catch bad {
    name = if list.file() is some(file) { file.text() } else { "standard input" }
    fail Refusal { message: "{name}: line {bad.number}: {bad.problem.message}" }
  }
}

// Each snapshot is dropped before the next is read, so that only one is ever in memory.
fn judge_list(take listed: List<Chain>, marks: Marks) -> Checklist {
  proved require is_best_first(listed)
  claim if succeeds {
    result.chains == old listed and were_all_loaded(result.runs, marks)
  }

  var checklist = Checklist(listed, load_run(marks[0].0, marks[0].1, none))
  for done in 1..marks.size {
    invariant checklist.chains == old listed and were_all_loaded(checklist.runs, marks[..done])

    (file, marked) = marks[done]
    checklist.judge(load_run(file, marked, checklist.pointer_size))
  }

  checklist
}

fn check_chains(options: Check) -> u8 {
  // The whole list is judged by every snapshot, and just the verdicts are printed.
  claim if succeeds {
    any reports.describe_check(checklist, _, _, _) returned _ {
      (any load_list(_) returned listed { checklist.chains == listed })
        and were_all_loaded(checklist.runs, options.marks)
        and io.printed() == reports.verdicts_of(checklist, options.explain, options.fold)
        and result == if checklist.kept().is_empty() { 1 } else { 0 }
    }
  }

  // Nothing is printed until the list and all the snapshots have been accepted.
  claim before io.write_stdout(_) { judge_list returned _ }
  claim never uses Stdout except [io.write_stdout]

  // No list or snapshot crashes it.
  claim never panics

  checklist = judge_list(load_list(options.list), options.marks)
  files: List<Text> = options.marks.map(((file, _)) => file.text())
  deliver(reports.describe_check(checklist, files, options.explain, options.fold))
}

fn simulate_game(options: Simulate) -> u8 {
  if Terminal.is_terminal(:output) {
    fail Refusal { message: "a snapshot is binary, so send it to a file, as in `> run.snap`" }
  }

  game = simulated_game.capture(options.seed, options.objects)
  print(game.file)
  say("level {game.level} is at {hex.format(game.level_address)}")
  0
}

// Prints the report, and returns its exit code.
fn deliver(report: Report) -> u8 {
  print(report.listing.bytes) catch refusal {
    give_notices(report)  // The user may have seen the first chains, as with `| head`.
    fail refusal
  }

  give_notices(report)
  report.exit_code
}

fn give_notices(report: Report) {
  claim every notice in report.notices {
    if notice is :message(message) { say(message) called }
  }

  for notice in report.notices {
    match notice {
      :message(message) => say(message)
      :tally(line) => Log.line(system.unquoted_line(line))
    }
  }
}

fn print(output: [u8]) {
  io.write_stdout(output) catch e { fail Refusal { message: "output was lost: {e.unquoted()}" } }
}

fn say(message: Str) { Log.line("stable-paths: {system.unquoted_line(message)}") }

fn main() -> u8 {
  // The search gets the options as they were read, and its exit code is the program's.
  claim before find_chains(options) {
    any cli.read<Command>(_, _, _, _, _) returned command {
      command is :find(given) and identical(given, options)
    }
  }

  claim after cli.read<Command>(_, _, _, _, _) returned :find(_) { find_chains called }
  claim every find_chains(_) returned code { result == code }
  claim if find_chains failed _ { result == 2 }

  // So it is with a check.
  claim before check_chains(options) {
    any cli.read<Command>(_, _, _, _, _) returned command {
      command is :check(given) and identical(given, options)
    }
  }

  claim after cli.read<Command>(_, _, _, _, _) returned :check(_) { check_chains called }
  claim every check_chains(_) returned code { result == code }
  claim if check_chains failed _ { result == 2 }

  claim never uses Stdout except [find_chains, check_chains, simulate_game, cli.read, cli.report]

  cores.use_huge_pages()  // The search reads gigabytes in no particular order.
  command = cli.read<Command>("stable-paths") catch e { return cli.report(e) }
  {
    match command {
      :find(options) => find_chains(options)
      :check(options) => check_chains(options)
      :simulate(options) => simulate_game(options)
    }
  } catch refusal {
    say(refusal.message)
    2
  }
}
