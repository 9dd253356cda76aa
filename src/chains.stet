// What a chain is, and when it is valid. This is the plain definition, which the search's answers
// are checked against.
import ./hex
import ./snapshots { Snapshot }
import ./spans

part proofs/chains

must not panic

pub type Offset = Int where 0 <= it <= 0xffff_ffff

// A chain starts `root` bytes above the base of the module that `base` names, inside a region with
// that name. For each offset, it reads the pointer that's there, and adds the offset to it.
pub data Chain { base: Text, root: Size, offsets: List<Offset> }

// One run of the game, and where the value was in it.
pub data Run { snapshot: Snapshot, marked: u64 }

// This is how a LiveSplit auto splitter declares a pointer path.
pub fn Chain.line(self) -> Text {
  var line = "\"{@base}\", {hex.format(u64(@root))}"
  for offset in @offsets { line.add(", {hex.format(u64(offset))}") }
  line
}

// Whether the offsets lead from `start` to `end`, by way of captured pointers alone.
spec fn leads(snapshot: Snapshot, start: u64, offsets: [Offset], end: u64) -> Bool {
  last = offsets.last() else return end == start
  any address: u64 {
    leads(snapshot, start, offsets[..offsets.size - 1], address)
      and snapshot.holds_pointer(address, end - last)
  }
}

pub spec fn Chain.reaches(self, snapshot: Snapshot, end: u64) -> Bool {
  snapshot.globals(@base) is some(module)
    and snapshots.is_in_named(snapshot.regions, @base, module.base + @root)
    and leads(snapshot, module.base + u64(@root), @offsets, end)
}

pub spec fn Chain.has_offsets_up_to(self, max_offset: Int) -> Bool {
  every offset in @offsets { offset <= max_offset }
}

// Shorter chains come first.
pub spec fn Chain.comes_before(self, other: Chain) -> Bool {
  @offsets.size < other.offsets.size
    or (@offsets.size == other.offsets.size and @ranks_above(other))
}

// Among chains of one length, those with smaller offsets come first.
pub spec fn Chain.ranks_above(self, other: Chain) -> Bool {
  @offsets.sum() < other.offsets.sum()
    or (@offsets.sum() == other.offsets.sum() and @wins_tie(other))
}

// A tie goes by the region's name, and then by the first number that differs.
pub spec fn Chain.wins_tie(self, other: Chain) -> Bool {
  if @base != other.base { return @base < other.base }
  any count in 0..@offsets.size + 1 {
    @step(count) < other.step(count)
      and every earlier in 0..count { @step(earlier) == other.step(earlier) }
  }
}

// What's added to the address after `count` pointers. Before any, that's the root.
pub spec fn Chain.step(self, count: Int) -> Int {
  if count == 0 { @root } else { @offsets.get(count - 1) else 0 }
}

// Returns the address where the chain ends, or none if it breaks on the way.
pub fn Chain.follow(self, snapshot: Snapshot) -> u64? {
  claim if result is some(end) { @reaches(snapshot, end) }
  claim every end: u64 {
    if @walks_to(snapshot, end) { result == end }
  }

  globals = try snapshot.globals(@base)
  if not spans.contain(globals.spans, @root) { return none }

  var address = globals.base + u64(@root)
  for done, offset in @offsets {
    // The offsets so far have led here by captured pointers alone.
    invariant leads(snapshot, globals.base + u64(@root), @offsets[..done], address)
    invariant address == @address_after(snapshot, done)

    // A valid chain doesn't break here.
    prove if @goes_on(snapshot, done) {
      snapshot.holds_pointer(address, @base_after(snapshot, done + 1))
    } by {
      snapshots.word_is_pointer(snapshot, address)
    }

    pointer = try snapshot.pointer_at(address)
    address = try pointer.checked_add(u64(offset))
  }

  address
}

// Whether the chain reaches the marked address in every run.
pub fn Chain.is_stable(self, runs: [Run]) -> Bool {
  claim if result {
    every run in runs { @reaches(run.snapshot, run.marked) }
  }

  claim if @walks_in_all(runs) { result }

  runs.all(run => @follow(run.snapshot) == run.marked)
}
