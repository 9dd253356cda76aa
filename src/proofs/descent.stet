// Which chains a descent meets, and what makes a floor true of them.
part of search

spec fn Descent.fits(self, chain: Chain) -> Bool {
  chain.offsets.size == @depth and chain.has_offsets_up_to(@max_offset)
}

spec fn Descent.can_search(self, globals: [Globals]) -> Bool {
  @depth >= 1 and are_in_order(globals) and every each in globals { each.bases.size == @runs.size }
}

spec fn Descent.has_same_task(self, before: Descent) -> Bool {
  identical(@runs, before.runs) and @depth == before.depth and @max_offset == before.max_offset
}

// Whether the frames from `left` up are as they were before.
spec fn Descent.has_frames_from(self, before: Descent, left: Size) -> Bool {
  every i in left..@frames.size { before.frames.get(i) == @frames[i] }
}

// The same, except for the block in the frame at `left`.
spec fn Descent.has_only_swept(self, before: Descent, left: Depth) -> Bool {
  @has_frames_from(before, left + 1)
    and left < @frames.size
    and left < before.frames.size
    and @frames[left].bases == before.frames[left].bases
}

// Whether the sweep's block has a bit for each valid chain that the sweep has yet to come to, up to
// the block's end, and none for an offset that it has passed.
spec fn Descent.can_resume(self, sweep: Sweep) -> Bool {
  shift = @runs[0].snapshot.pointer_size.shift
  end = sweep.block_offset + sweep.block.size
  1 <= sweep.left <= @depth
    and 0 <= sweep.next_offset <= end
    and sweep.last_offset < 1 << 56
    and sweeps.are_aligned(@runs, @frames[sweep.left].bases, end)
    and (every bit in 0..64 {
      if has_bit(sweep.block.bits, bit) {
        sweep.next_offset <= sweep.block_offset + (bit << shift) < end
      }
    })
    and every chain: Chain {
      if @meets_between(chain, sweep.left, sweep.next_offset, end) {
        bit = (chain.step(@depth - sweep.left) - sweep.block_offset) >> shift
        0 <= bit < 64
          and chain.step(@depth - sweep.left) == sweep.block_offset + (bit << shift)
          and has_bit(sweep.block.bits, bit)
          and @meets_at_bit(chain, sweep.left, bit)
      }
    }
}

// Whether the chain's next offset is added to `bases`, after `count` pointers.
spec fn is_at(chain: Chain, runs: [Run], count: Int, bases: [u64]) -> Bool {
  bases.size == runs.size
    and every i in 0..runs.size { chain.base_after(runs[i].snapshot, count) == bases[i] }
}

// Whether this is a chain that the search mustn't miss.
spec fn Descent.wants(self, chain: Chain) -> Bool { @fits(chain) and chain.walks_in_all(@runs) }

// Whether such a chain is at `bases` when it has `left` pointers to go.
spec fn Descent.meets(self, chain: Chain, left: Int, bases: [u64]) -> Bool {
  @wants(chain) and is_at(chain, @runs, @depth - left, bases)
}

// Whether such a chain comes to this frame, and its next step is in `start..end`.
spec fn Descent.meets_between(self, chain: Chain, left: Depth, start: Int, end: Int) -> Bool {
  left <= @depth
    and @meets(chain, left, @frames[left].bases)
    and start <= chain.step(@depth - left) < end
}

spec fn Descent.has_no_chain_between(self, left: Depth, start: Int, end: Int) -> Bool {
  every chain: Chain { not @meets_between(chain, left, start, end) }
}

// Whether `floor` is true of all those chains.
spec fn Descent.is_floor_between(self, floor: Int, left: Depth, start: Int, end: Int) -> Bool {
  every chain: Chain {
    if @meets_between(chain, left, start, end) { floor <= chain.sum_after(@depth - left) }
  }
}

// Whether such a chain reads its next pointer from the slots that `bit` of the block stands for.
spec fn Descent.meets_at_bit(self, chain: Chain, left: Depth, bit: Int) -> Bool {
  @wants(chain) and left <= @depth and every i in 0..@runs.size {
    snapshot = @runs[i].snapshot
    @frames[left].first_slots[i] + bit
      == snapshot.slot_at(chain.address_after(snapshot, @depth - left))
  }
}

// Whether every valid chain that comes to this place has at least `floor` still to add.
spec fn is_floor(
  floor: Int,
  runs: [Run],
  depth: Int,
  max_offset: Int,
  left: Int,
  bases: [u64],
) -> Bool {
  every chain: Chain {
    if chain.offsets.size == depth
        and chain.has_offsets_up_to(max_offset)
        and chain.walks_in_all(runs)
        and is_at(chain, runs, depth - left, bases) {
      floor <= chain.sum_after(depth - left)
    }
  }
}

spec fn has_true_floors(floors: Memo, runs: [Run], depth: Int, max_offset: Int) -> Bool {
  every left: u8 {
    every bases: List<u64> {
      every floor: Int {
        if floors.has(left, bases, floor) { is_floor(floor, runs, depth, max_offset, left, bases) }
      }
    }
  }
}

// A chain that the search wants takes an offset that's on all the trails.
proof fn chains_keep_to_trails(descent: Descent, left: Depth, bases: [u64]) {
  require 1 <= left <= descent.depth
  claim every chain: Chain {
    if descent.meets(chain, left, bases) {
      step = chain.step(descent.depth - left)
      0 <= step <= 1 << 56
        and sweeps.are_aligned(descent.runs, bases, step)
        and sweeps.is_on_all_trails(descent.runs, descent.trails, left, bases, step)
    }
  } by {
    prove every i in 0..descent.runs.size {
      descent.runs[i].snapshot.is_slot(bases[i] + chain.step(descent.depth - left))
        and descent.trails[i].has(
          left,
          descent.runs[i].snapshot.slot_at(bases[i] + chain.step(descent.depth - left)),
        )
    }
  }
}
