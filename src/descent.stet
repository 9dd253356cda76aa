// Moves down the trails of all the runs at once, and pays for each step. The walk that lists chains
// and the counter both move in this way.
part of search

// Where a descent is, after it has followed some of a chain's pointers. The lists have an item for
// each run.
type Frame {
  bases: List<u64>,         // the addresses that the next offset is added to
  first_slots: List<Size>,  // where the block that's being swept starts
}

// Its methods take `left`, which counts the pointers that are still to be followed.
//
// A place's *floor* says that the rest of any chain from there has offsets that add up to at least
// that much. It's `beyond_any_sum` at a dead end.
type Descent {
  runs: [Run],
  trails: [Trail],
  depth: Depth,
  max_offset: Offset,
  steps_left: Int,
  frames: List<Frame>,  // indexed by `left`
  floors: Memo,
}
  claim sweeps.have_one_pointer_size(@runs) and @frames.size == @depth + 1
  claim every frame in @frames {
    frame.bases.size == @runs.size and frame.first_slots.size == @runs.size
  }

  // The trails lack no valid chain, and the floors never overstate what one would cost.
  claim are_whole(@trails, @runs, @max_offset, @depth) and @floors.run_count() == @runs.size
  claim has_true_floors(@floors, @runs, @depth, @max_offset)

// A larger memo misses the cache more often than it saves a sweep.
const max_memo_entries = 1 << 18

fn Descent.new(
  runs: [Run],
  trails: [Trail],
  depth: Depth,
  max_offset: Offset,
  steps_left: Int,
) -> Descent {
  proved require sweeps.have_one_pointer_size(runs) and are_whole(trails, runs, max_offset, depth)

  frame = Frame {
    bases: List.filled(runs.size, u64(0)),
    first_slots: List.filled(runs.size, Size(0)),
  }

  Descent {
    runs,
    trails,
    depth,
    max_offset,
    steps_left,
    frames: List.filled(depth + 1, frame),
    floors: Memo(runs.size, min(runs[0].snapshot.slot_count(), max_memo_entries)),
  }
}

// Forgets the floors, and keeps the steps that are left.
fn Descent.start_over(edit self) {
  self = Descent(@runs, @trails, @depth, @max_offset, @steps_left)
}

type OutOfSteps {}

fn Descent.take_step(edit self) {
  if @steps_left == 0 { fail OutOfSteps {} }
  @steps_left -= 1
}

fn Descent.start_at(edit self, globals: Globals) {
  proved require globals.bases.size == @runs.size

  @frames[@depth].bases = globals.bases
}

// A pass over the offsets from one frame's bases, a block at a time.
type Sweep {
  left: Depth,
  last_offset: u64,
  block_offset: u64,
  block: sweeps.Block,  // without the bits that the pass has been to
  next_offset: ProofOnly<Int>,
}

// A pointer that's on all the trails: its offset from the frame's bases, and its bit of the block.
type Pointer { offset: Int, bit: Bit }

// Returns none if no offset from this frame is aligned in every run.
inline fn Descent.start_sweep(self, left: Depth, first_offset: u64, last_offset: u64) -> Sweep? {
  proved require 1 <= left <= @depth and first_offset <= last_offset < 1 << 56
  claim if result is some(sweep) {
    sweep.left == left
      and sweep.last_offset == last_offset
      and sweep.next_offset == first_offset
      and @can_resume(sweep)
  }

  claim if result is none { @has_no_chain_between(left, first_offset, last_offset + 1) }

  proof chains_keep_to_trails(self, left, @frames[left].bases)
  Sweep {
    left,
    last_offset,
    block_offset: try sweeps.first_aligned_offset(@runs, @frames[left].bases, first_offset),
    block: sweeps.Block { bits: 0, size: 0 },
    next_offset: proof_only(Int(first_offset)),
  }
}

// Returns the sweep's pointers in the order of their offsets. Each block takes a step.
inline fn Descent.next_pointer(edit self, edit sweep: Sweep) -> Pointer? {
  proved require @can_resume(sweep)
  claim @has_only_swept(old self, sweep.left)
  claim sweep.left == old sweep.left and sweep.last_offset == old sweep.last_offset

  // It passes over no valid chain.
  claim if succeeds and result is none {
    @has_no_chain_between(sweep.left, old sweep.next_offset, sweep.last_offset + 1)
  }

  claim if succeeds and result is some(pointer) {
    old sweep.next_offset <= pointer.offset <= sweep.last_offset
      and sweep.next_offset == pointer.offset + 1
      and @can_resume(sweep)
      and @has_no_chain_between(sweep.left, old sweep.next_offset, pointer.offset)
      and every chain: Chain {
        if @meets_between(chain, sweep.left, pointer.offset, pointer.offset + 1) {
          @meets_at_bit(chain, sweep.left, pointer.bit)
        }
      }
  }

  proof chains_keep_to_trails(self, sweep.left, @frames[sweep.left].bases)
  while sweep.block.bits == 0 {
    invariant @has_only_swept(old self, sweep.left) and @can_resume(sweep)

    sweep.block_offset += sweep.block.size
    if sweep.block_offset > sweep.last_offset { return none }
    @take_step()
    edit frame = @frames[sweep.left]
    sweep.block = try sweeps.block_at(
      @runs,
      @trails,
      sweep.left,
      frame.bases,
      sweep.block_offset,
      edit frame.first_slots,
    )
  }

  bit = sweep.block.bits.trailing_zeros()
  sweep.block.bits &= sweep.block.bits - 1
  offset = Int(sweep.block_offset) + (bit << @runs[0].snapshot.pointer_size.shift)
  if offset > Int(sweep.last_offset) { return none }
  sweep.next_offset = proof_only(offset + 1)
  Pointer { offset, bit }
}

// A root's offset is only where a global happens to be, so it doesn't count against a chain.
fn Descent.cost_of(self, left: Depth, offset: Int) -> Int {
  if left == @depth { 0 } else { offset }
}

// Takes a step to read the pointer at `bit` of the block, in every run, into the next frame.
inline fn Descent.read_pointer(edit self, left: Depth, bit: Bit) {
  proved require 1 <= left <= @depth
  claim @has_frames_from(old self, left)
  claim every chain: Chain {
    if succeeds and (old self).meets_at_bit(chain, left, bit) {
      @meets(chain, left - 1, @frames[left - 1].bases)
    }
  }

  @take_step()
  sweeps.read_words(@runs, @frames[left].first_slots, bit, edit @frames[left - 1].bases)
}

// Returns the offset from the last pointer to the value, if it's allowed and the same in every run.
fn Descent.offset_to_value(self) -> Int? {
  claim if result is some(offset) { 0 <= offset <= @max_offset }
  claim every chain: Chain {
    if @depth >= 1 and @meets(chain, 0, @frames[0].bases) {
      result is some(offset) and offset == chain.step(@depth) and offset == chain.sum_after(@depth)
    }
  }

  prove every chain: Chain {
    if @depth >= 1 and @meets(chain, 0, @frames[0].bases) {
      chain.sum_after(@depth) == chain.step(@depth)
        and every i in 0..@runs.size { @frames[0].bases[i] + chain.step(@depth) == @runs[i].marked }
    }
  }

  bases = @frames[0].bases
  offset = try @runs[0].marked.checked_sub(bases[0])
  for i in 1..@runs.size {
    if @runs[i].marked.checked_sub(bases[i]) != offset { return none }
  }

  if Int(offset) <= @max_offset { Int(offset) } else { none }
}

// Returns 0 for a place whose floor it doesn't know.
fn Descent.known_floor(self, left: Depth) -> Int {
  proved require left <= @depth
  claim is_floor(result, @runs, @depth, @max_offset, left, @frames[left].bases)

  @floors.recall(u8(left), @frames[left].bases)
}

fn Descent.record_floor(edit self, left: Depth, floor: Int) {
  proved require left <= @depth
    and is_floor(floor, @runs, @depth, @max_offset, left, @frames[left].bases)

  @floors.record(u8(left), @frames[left].bases, floor)
}
