// Finds the best chains that work in every run.
//
// It takes one depth at a time. First it searches backward in each snapshot, for the slots that are
// that many pointers from the value. Then it starts at the globals that all of those searches
// reached, and walks down their trails in step, taking only the offsets that they all share.
import ./chains { Chain, Offset, Run }
import ./memos { Memo }
import ./shortlists { Shortlist, beyond_any_sum }
import ./sweeps
import ./trails { Trail }

pub type Depth = Int where 0 <= it <= 255
pub type Count = Int where it >= 1

// A step is to test one block of slots, or to follow one pointer, in all the runs.
pub data Limits { max_depth: Depth, max_offset: Offset, max_chains: Count, max_steps: Count }

pub type Ending =
  | complete          // There are no other chains within the limits on depth and offset.
  | enough_found      // These are the best chains, and there may be others.
  | cut_short(Depth)  // The steps ran out at this depth, so only the shallower ones are complete.

pub data Findings { chains: List<Chain>, ending: Ending }

// The chains are in order of depth, the sum of their offsets, and then their text's parts.
pub fn find(runs: [Run], limits: Limits) -> Findings {
  require can_be_compared(runs)
  claim every chain in result.chains {
    every run in runs { chain.reaches(run.snapshot, run.marked) }
  }

  findings = propose(runs, limits)
  if not findings.chains.all(chain => chain.is_stable(runs)) {
    panic("the search found a chain that doesn't work")
  }

  findings
}

// A chain that one snapshot rejects is never found, whichever snapshots come with it.
pub proof fn rejected_chains_stay_rejected(chain: Chain, run: Run, runs: [Run], limits: Limits) {
  require can_be_compared(runs), any each in runs { identical(each, run) }
  require not chain.reaches(run.snapshot, run.marked)
  claim if find(runs, limits) returns findings { not findings.chains.has(chain) }
}

fn can_be_compared(runs: [Run]) -> Bool {
  runs.size > 0 and runs.all(run => {
    run.snapshot.pointer_size == runs[0].snapshot.pointer_size
      and run.snapshot.is_captured(run.marked)
  })
}

// This is the fast search, which is only tested. `find` checks each chain that it comes up with.
fn propose(runs: [Run], limits: Limits) -> Findings {
  globals = shared_globals(runs)
  var trails = runs.map(run => Trail(run, limits.max_offset))
  var chains = chains_without_pointers(runs, globals), steps_left = Int(limits.max_steps)
  for depth in 1..=limits.max_depth {
    if chains.size >= limits.max_chains { break }
    trails.parallel_each((i, edit trail) => trail.deepen(runs[i]))
    if trails.any(trail => trail.level(depth).is_empty()) { break }

    room = limits.max_chains - chains.size
    var walk = Walk(runs, trails, depth, limits.max_offset, room, steps_left)
    is_finished = walk.try_all(globals)
    steps_left = walk.steps_left
    chains.append(walk.shortlist.best_first())
    if not is_finished { return Findings { chains, ending: :cut_short(depth) } }
  }

  Findings {
    chains,
    ending: if chains.size >= limits.max_chains { :enough_found } else { :complete },
  }
}

// A region of globals that every snapshot has: where it starts in each, and the least of its sizes.
type Globals { name: Text, starts: List<u64>, size: u64 }

// They're sorted by name, so that the order of the snapshots can't affect the answer.
fn shared_globals(runs: [Run]) -> List<Globals> {
  names = runs[0].snapshot.regions.filter_map(region => region.name).sorted()
  names.filter_map(name => {
    var starts = List<u64>(), size = u64.max_value()
    for run in runs {
      region = try run.snapshot.globals(name)
      starts.push(region.start)
      size = min(size, region.end - region.start)
    }

    Globals { name, starts, size }
  })
}

// If the value is itself a global, that's the one chain of depth 0.
fn chains_without_pointers(runs: [Run], globals: [Globals]) -> List<Chain> {
  globals.filter_map(each => {
    root = try offset_to_value(runs, each.starts)
    if root < each.size { Chain { base: each.name, root: Int(root), offsets: [] } } else { none }
  })
}

// Returns the offset from `bases` to the marked address, if it's the same in every run.
fn offset_to_value(runs: [Run], bases: [u64]) -> u64? {
  offset = try runs[0].marked.checked_sub(bases[0])
  for i in 1..runs.size {
    if runs[i].marked.checked_sub(bases[i]) != offset { return none }
  }

  offset
}

// Where a walk is, after it has followed some of a chain's pointers. The lists have an item for
// each run.
type Frame {
  bases: List<u64>,        // the addresses that the next offset is added to
  first_slots: List<Int>,  // where the block that's being swept starts
  offset: Int = 0,         // the offset that's being tried
}

// A depth-first walk over the chains of one depth. It meets them in the order that breaks ties.
type Walk {
  runs: [Run],
  trails: [Trail],
  depth: Depth,
  max_offset: Offset,
  shortlist: Shortlist,
  memo: Memo,
  steps_left: Int,
  base: Text = "",
  frames: List<Frame>,  // indexed by the number of pointers that are left to follow
}

// A larger memo misses the cache more often than it saves a sweep.
const max_memo_entries = 1 << 18

fn Walk.new(
  runs: [Run],
  trails: [Trail],
  depth: Depth,
  max_offset: Offset,
  room: Count,
  steps_left: Int,
) -> Walk {
  frame = Frame { bases: List.filled(runs.size, u64(0)), first_slots: List.filled(runs.size, 0) }
  Walk {
    runs,
    trails,
    depth,
    max_offset,
    shortlist: Shortlist(room),
    memo: Memo(runs.size, min(runs[0].snapshot.slot_count(), max_memo_entries)),
    steps_left,
    frames: List.filled(depth + 1, frame),
  }
}

type OutOfSteps {}

fn Walk.take_step(edit self) {
  if @steps_left == 0 { fail OutOfSteps {} }
  @steps_left -= 1
}

// Returns false if the steps ran out first.
fn Walk.try_all(edit self, globals: [Globals]) -> Bool {
  for each in globals {
    @start_from(each) catch _ { return false }
  }

  true
}

fn Walk.start_from(edit self, globals: Globals) {
  @base = globals.name
  @frames[@depth].bases = globals.starts
  _ = @sweep(@depth, 0, globals.size - 1)
}

// Tries each offset up to `last_offset` that leads to a pointer on all the trails. `sum` is that of
// the offsets so far, and `left` counts the pointers that are still to be followed.
//
// This and the methods below return a floor for the memo: the rest of any chain from here has
// offsets that add up to at least that much. It's `beyond_any_sum` at a dead end.
fn Walk.sweep(edit self, left: Depth, sum: Int, last_offset: u64) -> Int {
  shift = @runs[0].snapshot.pointer_size.shift
  var floor = beyond_any_sum
  var block_offset = sweeps.first_aligned_offset(@runs, @frames[left].bases) else return floor
  while block_offset <= last_offset {
    @take_step()
    edit frame = @frames[left]
    block = sweeps.block_at(@runs, @trails, left, frame.bases, block_offset, edit frame.first_slots)
      else break

    var bits = block.bits
    while bits != 0 {
      bit = bits.trailing_zeros()
      bits &= bits - 1
      offset = Int(block_offset) + (bit << shift)
      if offset > Int(last_offset) { return floor }

      // A root's offset is only where a global happens to be, so it doesn't count against a chain.
      cost = if left == @depth { 0 } else { offset }
      if sum + cost >= @shortlist.cutoff() { return min(floor, cost) }
      @frames[left].offset = offset
      floor = min(floor, cost + @follow(left, bit, sum + cost))
    }

    block_offset += block.size
  }

  floor
}

// Follows the pointer that's at `bit` of the block, in every run.
fn Walk.follow(edit self, left: Depth, bit: Int, sum: Int) -> Int {
  @take_step()
  next = left - 1
  for i, run in @runs {
    @frames[next].bases[i] = run.snapshot.word(@frames[left].first_slots[i] + bit)
  }

  if next == 0 { return @finish(sum) }

  // The trails' first level is so sparse that it's quicker to sweep than to ask the memo.
  if next == 1 { return @sweep(next, sum, u64(@max_offset)) }

  known = @memo.floor(u8(next), @frames[next].bases)
  if sum + known >= @shortlist.cutoff() { return known }
  floor = @sweep(next, sum, u64(@max_offset))
  @memo.record(u8(next), @frames[next].bases, floor)
  floor
}

// The last pointer was on the trails' first level, so its offset is known to be within the limit.
fn Walk.finish(edit self, sum: Int) -> Int {
  offset = Int(offset_to_value(@runs, @frames[0].bases) else return beyond_any_sum)
  if sum + offset < @shortlist.cutoff() {
    @frames[0].offset = offset
    offsets = List.filled_by(@depth, i => Offset(@frames[@depth - 1 - i].offset))
    @shortlist.add(Chain { base: @base, root: @frames[@depth].offset, offsets })
  }

  offset
}
