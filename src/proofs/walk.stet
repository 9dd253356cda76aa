// What the walk knows as it goes. A path is a root and some offsets, and the chains *below* it are
// those that start with them. The proof has two halves:
// - The walk meets chains in the order that breaks ties, so a new one loses to any with its sum.
// - It deals with every valid chain below its path. Either it offers the chain to the shortlist, or
//   a floor shows that the list is full of better ones.
part of search

spec fn Walk.fits(self, chain: Chain) -> Bool {
  chain.offsets.size == @depth and chain.has_offsets_up_to(@max_offset)
}

spec fn Walk.can_search(self, globals: [Globals]) -> Bool {
  @depth >= 1 and are_in_order(globals) and every each in globals { each.bases.size == @runs.size }
}

spec fn Walk.has_same_task(self, before: Walk) -> Bool {
  identical(@runs, before.runs) and @depth == before.depth and @max_offset == before.max_offset
}

spec fn Walk.can_start(self, globals: [Globals]) -> Bool {
  @can_search(globals) and @path.is_empty() and every listed: Chain { not @shortlist.has(listed) }
}

spec fn is_below(chain: Chain, module_name: Text, path: [Int]) -> Bool {
  chain.module_name == module_name
    and every count in 0..path.size { chain.step(count) == path[count] }
}

// Whether the walk meets the chain before any of those that are below the path.
spec fn is_behind(chain: Chain, module_name: Text, path: [Int]) -> Bool {
  if chain.module_name != module_name { return chain.module_name < module_name }
  any count in 0..path.size {
    chain.step(count) < path[count]
      and every earlier in 0..count { chain.step(earlier) == path[earlier] }
  }
}

// Whether the walk has taken `count` steps, and has kept to its limits.
spec fn Walk.has_taken(self, count: Int) -> Bool {
  @path.size == count
    and (every i in 1..count { @path[i] <= @max_offset })
    and every listed: Chain {
      if @shortlist.has(listed) { @fits(listed) }
    }
}

// The same, and it has yet to list a chain that's below them.
spec fn Walk.is_ready(self, count: Int) -> Bool {
  @has_taken(count) and every listed: Chain {
    if @shortlist.has(listed) { is_behind(listed, @module_name, @path) }
  }
}

// Whether the only chains that it has listed below its path have a next step of less than `offset`.
spec fn Walk.has_only_passed(self, offset: Int) -> Bool {
  every listed: Chain {
    if @shortlist.has(listed) {
      is_behind(listed, @module_name, @path)
        or (is_below(listed, @module_name, @path) and listed.step(@path.size) < offset)
    }
  }
}

// Whether the chains that were listed since `before` are all below the path that it had then.
spec fn Walk.has_only_added_below(self, before: Walk) -> Bool {
  @shortlist.room == before.shortlist.room and every listed: Chain {
    if @shortlist.has(listed) and not before.shortlist.has(listed) {
      before.fits(listed) and is_below(listed, before.module_name, before.path)
    }
  }
}

// Whether the path is as it was before, and so are the frames from `left` up.
spec fn Walk.has_returned_to(self, before: Walk, left: Size) -> Bool {
  @path == before.path and every i in left..@frames.size { before.frames.get(i) == @frames[i] }
}

// Whether the chain's next offset is added to `bases`, after `count` pointers.
spec fn is_at(chain: Chain, runs: [Run], count: Int, bases: [u64]) -> Bool {
  bases.size == runs.size
    and every i in 0..runs.size { chain.base_after(runs[i].snapshot, count) == bases[i] }
}

// Whether this is a chain that the walk mustn't miss.
spec fn Walk.wants(self, chain: Chain) -> Bool { @fits(chain) and chain.walks_in_all(@runs) }

// Whether such a chain is at `bases` when it has `left` pointers to go.
spec fn Walk.meets(self, chain: Chain, left: Int, bases: [u64]) -> Bool {
  @wants(chain) and is_at(chain, @runs, @depth - left, bases)
}

// Whether such a chain reads its next pointer from the slots that `bit` of the block stands for.
spec fn Walk.meets_at_bit(self, chain: Chain, left: Depth, bit: Int) -> Bool {
  @wants(chain) and left <= @depth and every i in 0..@runs.size {
    snapshot = @runs[i].snapshot
    @frames[left].first_slots[i] + bit
      == snapshot.slot_at(chain.address_after(snapshot, @depth - left))
  }
}

// Whether every valid chain that comes to this place has at least `floor` still to add.
spec fn is_floor(
  floor: Int,
  runs: [Run],
  depth: Int,
  max_offset: Int,
  left: Int,
  bases: [u64],
) -> Bool {
  every chain: Chain {
    if chain.offsets.size == depth
        and chain.has_offsets_up_to(max_offset)
        and chain.walks_in_all(runs)
        and is_at(chain, runs, depth - left, bases) {
      floor <= chain.sum_after(depth - left)
    }
  }
}

spec fn has_true_floors(memo: Memo, runs: [Run], depth: Int, max_offset: Int) -> Bool {
  every left: u8 {
    every bases: List<u64> {
      every floor: Int {
        if memo.has(left, bases, floor) { is_floor(floor, runs, depth, max_offset, left, bases) }
      }
    }
  }
}

// Whether the walk has dealt with a chain that it met, where it had `left` pointers to go and its
// offsets so far added up to `sum`. The floor has to hold however the chain got there.
spec fn Walk.has_settled(self, chain: Chain, left: Int, sum: Int, floor: Int) -> Bool {
  rest = chain.sum_after(@depth - left)
  is_here = is_below(chain, @module_name, @path) and chain.offsets.sum() == sum + rest
  floor <= rest and (not is_here or @shortlist.accounts_for(chain))
}

// The same, for all the chains that meet it in this frame and whose next step is in
// `start..end`.
spec fn Walk.has_swept(self, start: Int, end: Int, left: Depth, sum: Int, floor: Int) -> Bool {
  left <= @depth and every chain: Chain {
    if @meets(chain, left, @frames[left].bases) and start <= chain.step(@depth - left) < end {
      @has_settled(chain, left, sum, floor)
    }
  }
}

// Whether the shortlist accounts for every chain that starts in one of these modules.
spec fn Walk.has_searched(self, globals: [Globals]) -> Bool {
  every chain: Chain {
    if @wants(chain) and any each in globals { starts_in(chain, each, @runs) } {
      @shortlist.accounts_for(chain)
    }
  }
}

// The same, for those that start in some of one module's spans.
spec fn Walk.has_searched_spans(self, globals: Globals, searched: [Span]) -> Bool {
  every chain: Chain {
    if @wants(chain) and starts_in(chain, globals, @runs) and spans.cover(searched, chain.root) {
      @shortlist.accounts_for(chain)
    }
  }
}

// Whether each chain that the shortlist accounted for before is still accounted for.
spec fn Walk.has_lost_nothing(self, before: Walk) -> Bool {
  every chain: Chain {
    if before.shortlist.accounts_for(chain) { @shortlist.accounts_for(chain) }
  }
}

// A chain that the walk wants takes an offset that's on all the trails.
proof fn chains_keep_to_trails(walk: Walk, left: Depth, bases: [u64]) {
  require 1 <= left <= walk.depth
  claim every chain: Chain {
    if walk.meets(chain, left, bases) {
      step = chain.step(walk.depth - left)
      0 <= step <= 1 << 56
        and sweeps.are_aligned(walk.runs, bases, step)
        and sweeps.is_on_all_trails(walk.runs, walk.trails, left, bases, step)
    }
  } by {
    prove every i in 0..walk.runs.size {
      walk.runs[i].snapshot.is_slot(bases[i] + chain.step(walk.depth - left))
        and walk.trails[i].has(
          left,
          walk.runs[i].snapshot.slot_at(bases[i] + chain.step(walk.depth - left)),
        )
    }
  }
}

// A chain whose sum isn't below the cutoff needn't be tried, if it would lose every tie.
proof fn pruning_is_safe(walk: Walk, offset: Int, cutoff: Int) {
  require walk.has_only_passed(offset) and cutoff == walk.shortlist.cutoff()
  require walk.path.size <= walk.depth and every listed: Chain {
    if walk.shortlist.has(listed) { walk.fits(listed) }
  }

  claim every chain: Chain {
    if walk.fits(chain)
        and is_below(chain, walk.module_name, walk.path)
        and chain.step(walk.path.size) >= offset
        and chain.offsets.sum() >= cutoff {
      walk.shortlist.accounts_for(chain)
    }
  } by {
    // The walk met all the listed chains earlier.
    prove every listed: Chain {
      if walk.shortlist.has(listed) { listed.wins_tie(chain) }
    }
  }
}
