// What a chain is, and when it is valid. This is the plain definition, which the search's answers
// are checked against.
import ./hex
import ./snapshots { Flaw, Snapshot }
import ./spans

part proofs/chains

must not panic

pub type Offset = Int where 0 <= it <= 0xffff_ffff

// A chain starts `root` bytes above the base of its module, inside a region with that module's
// name. For each offset, it reads the pointer that's there, and adds the offset to it.
pub data Chain { module_name: Text, root: Size, offsets: List<Offset> }

// One run of the game, and where the value was in it.
pub data Run { snapshot: Snapshot, marked: u64 }

// This is how a LiveSplit auto splitter declares a pointer path.
pub fn Chain.line(self) -> Text { @line_from(hex.format(u64(@root))) }

// Its line, with `start` in place of the first number.
pub fn Chain.line_from(self, start: Str) -> Text {
  var line = "\"{@module_name}\", {start}"
  for offset in @offsets { line.add(", {hex.format(u64(offset))}") }
  line
}

// Whether the offsets lead from `start` to `end`, by way of captured pointers alone.
spec fn leads(snapshot: Snapshot, start: u64, offsets: [Offset], end: u64) -> Bool {
  last = offsets.last() else return end == start
  any address: u64 {
    leads(snapshot, start, offsets[..offsets.size - 1], address)
      and snapshot.holds_pointer(address, end - last)
  }
}

pub spec fn Chain.reaches(self, snapshot: Snapshot, end: u64) -> Bool {
  snapshot.module_named(@module_name) is some(module)
    and snapshots.is_in_named(snapshot.regions, @module_name, module.base + @root)
    and leads(snapshot, module.base + u64(@root), @offsets, end)
}

pub spec fn Chain.has_offsets_up_to(self, max_offset: Int) -> Bool {
  every offset in @offsets { offset <= max_offset }
}

// Each chain comes before all those after it, so none is repeated.
pub spec fn is_best_first(chains: [Chain]) -> Bool {
  every j in 0..chains.size {
    every i in 0..j { chains[i].comes_before(chains[j]) }
  }
}

// Shorter chains come first.
pub spec fn Chain.comes_before(self, other: Chain) -> Bool {
  @offsets.size < other.offsets.size
    or (@offsets.size == other.offsets.size and @ranks_above(other))
}

// Among chains of one length, those with smaller offsets come first.
pub spec fn Chain.ranks_above(self, other: Chain) -> Bool {
  @offsets.sum() < other.offsets.sum()
    or (@offsets.sum() == other.offsets.sum() and @wins_tie(other))
}

// A tie goes by the region's name, and then by the first number that differs.
pub spec fn Chain.wins_tie(self, other: Chain) -> Bool {
  if @module_name != other.module_name { return @module_name < other.module_name }
  any count in 0..@offsets.size + 1 {
    @step(count) < other.step(count)
      and every earlier in 0..count { @step(earlier) == other.step(earlier) }
  }
}

// What's added to the address after `count` pointers. Before any, that's the root.
pub spec fn Chain.step(self, count: Int) -> Int {
  if count == 0 { @root } else { @offsets.get(count - 1) else 0 }
}

// Where a chain ends, or else the first thing that goes wrong on its way. Numbers count from 1.
pub type Outcome =
  | ends_at(u64)
  | unknown_name
  | outside_module
  | bad_pointer(number: Int, address: u64, flaw: Flaw)
  | overflow(number: Int)

// Whether the outcome is true of the chain in this snapshot.
pub spec fn Chain.has_outcome(self, snapshot: Snapshot, outcome: Outcome) -> Bool {
  match outcome {
    :ends_at(end) => @reaches(snapshot, end)
    :unknown_name => not snapshot.has_name(@module_name)
    :outside_module => snapshot.module_named(@module_name) is some(module)
      and not snapshots.is_in_named(snapshot.regions, @module_name, module.base + @root)
    :bad_pointer(number, address, flaw) =>
      @reads(snapshot, number, address) and snapshot.has_flaw(address, flaw)
    :overflow(number) => any address: u64 {
      @reads(snapshot, number, address) and any pointer: u64 {
        snapshot.holds_pointer(address, pointer) and pointer + @step(number) >= 1 << 64
      }
    }
  }
}

// Whether nothing goes wrong before the chain reads the pointer with this number, at `address`.
spec fn Chain.reads(self, snapshot: Snapshot, number: Int, address: u64) -> Bool {
  1 <= number <= @offsets.size
    and snapshot.module_named(@module_name) is some(module)
    and snapshots.is_in_named(snapshot.regions, @module_name, module.base + @root)
    and leads(snapshot, module.base + u64(@root), @offsets[..number - 1], address)
}

pub fn Chain.follow(self, snapshot: Snapshot) -> Outcome {
  claim @has_outcome(snapshot, result)
  claim every end: u64 {
    if @walks_to(snapshot, end) { result == :ends_at(end) }
  }

  claim every end: u64 { (result == :ends_at(end)) == @reaches(snapshot, end) }

  prove every end: u64 {
    if @reaches(snapshot, end) { @walks_to(snapshot, end) }
  } by {
    reaching_is_walking(self, snapshot, end)
  }

  module = snapshot.module_named(@module_name) else return :unknown_name
  if not spans.contain(module.spans, @root) { return :outside_module }

  var address = module.base + u64(@root)
  for done, offset in @offsets {
    // The offsets so far have led here by captured pointers alone.
    invariant leads(snapshot, module.base + u64(@root), @offsets[..done], address)
    invariant address == @address_after(snapshot, done)

    // A valid chain doesn't break here.
    prove if @goes_on(snapshot, done) {
      snapshot.holds_pointer(address, @base_after(snapshot, done + 1))
    } by {
      snapshots.word_is_pointer(snapshot, address)
    }

    number = done + 1
    pointer = snapshot.pointer_at(address) catch flaw { return :bad_pointer(number, address, flaw) }
    address = pointer.checked_add(u64(offset)) else return :overflow(number)
  }

  :ends_at(address)
}

// Whether the chain reaches the marked address in every run.
pub fn Chain.is_stable(self, runs: [Run]) -> Bool {
  claim if result {
    every run in runs { @reaches(run.snapshot, run.marked) }
  }

  claim if @walks_in_all(runs) { result }

  runs.all(run => @follow(run.snapshot) == :ends_at(run.marked))
}
