// Which chains a descent meets, and what makes a floor true of them.
part of search

spec fn Descent.fits(self, chain: Chain) -> Bool {
  chain.offsets.size == @depth and chain.has_offsets_up_to(@max_offset)
}

spec fn Descent.can_search(self, globals: [Globals]) -> Bool {
  @depth >= 1 and are_in_order(globals) and every each in globals { each.bases.size == @runs.size }
}

spec fn Descent.has_same_task(self, before: Descent) -> Bool {
  identical(@runs, before.runs) and @depth == before.depth and @max_offset == before.max_offset
}

// Whether the chain's next offset is added to `bases`, after `count` pointers.
spec fn is_at(chain: Chain, runs: [Run], count: Int, bases: [u64]) -> Bool {
  bases.size == runs.size
    and every i in 0..runs.size { chain.base_after(runs[i].snapshot, count) == bases[i] }
}

// Whether this is a chain that the search mustn't miss.
spec fn Descent.wants(self, chain: Chain) -> Bool { @fits(chain) and chain.walks_in_all(@runs) }

// Whether such a chain is at `bases` when it has `left` pointers to go.
spec fn Descent.meets(self, chain: Chain, left: Int, bases: [u64]) -> Bool {
  @wants(chain) and is_at(chain, @runs, @depth - left, bases)
}

// Whether such a chain reads its next pointer from the slots that `bit` of the block stands for.
spec fn Descent.meets_at_bit(self, chain: Chain, left: Depth, bit: Int) -> Bool {
  @wants(chain) and left <= @depth and every i in 0..@runs.size {
    snapshot = @runs[i].snapshot
    @frames[left].first_slots[i] + bit
      == snapshot.slot_at(chain.address_after(snapshot, @depth - left))
  }
}

// Whether every valid chain that comes to this place has at least `floor` still to add.
spec fn is_floor(
  floor: Int,
  runs: [Run],
  depth: Int,
  max_offset: Int,
  left: Int,
  bases: [u64],
) -> Bool {
  every chain: Chain {
    if chain.offsets.size == depth
        and chain.has_offsets_up_to(max_offset)
        and chain.walks_in_all(runs)
        and is_at(chain, runs, depth - left, bases) {
      floor <= chain.sum_after(depth - left)
    }
  }
}

spec fn has_true_floors(floors: Memo, runs: [Run], depth: Int, max_offset: Int) -> Bool {
  every left: u8 {
    every bases: List<u64> {
      every floor: Int {
        if floors.has(left, bases, floor) { is_floor(floor, runs, depth, max_offset, left, bases) }
      }
    }
  }
}

// A chain that the search wants takes an offset that's on all the trails.
proof fn chains_keep_to_trails(descent: Descent, left: Depth, bases: [u64]) {
  require 1 <= left <= descent.depth
  claim every chain: Chain {
    if descent.meets(chain, left, bases) {
      step = chain.step(descent.depth - left)
      0 <= step <= 1 << 56
        and sweeps.are_aligned(descent.runs, bases, step)
        and sweeps.is_on_all_trails(descent.runs, descent.trails, left, bases, step)
    }
  } by {
    prove every i in 0..descent.runs.size {
      descent.runs[i].snapshot.is_slot(bases[i] + chain.step(descent.depth - left))
        and descent.trails[i].has(
          left,
          descent.runs[i].snapshot.slot_at(bases[i] + chain.step(descent.depth - left)),
        )
    }
  }
}
