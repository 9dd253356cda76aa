// What the walk knows as it goes. A path is a root and some offsets, and the chains *below* it are
// those that start with them. The proof has two halves:
// - The walk meets chains in the order that breaks ties, so a new one loses to any with its sum.
// - It deals with every valid chain below its path. Either it offers the chain to the shortlist, or
//   a floor shows that the list is full of better ones.
part of search

spec fn Walk.can_start(self, globals: [Globals]) -> Bool {
  @descent.can_search(globals)
    and @path.is_empty()
    and every listed: Chain { not @shortlist.has(listed) }
}

spec fn is_below(chain: Chain, module_name: Text, path: [Int]) -> Bool {
  chain.module_name == module_name
    and every count in 0..path.size { chain.step(count) == path[count] }
}

// Whether the walk meets the chain before any of those that are below the path.
spec fn is_behind(chain: Chain, module_name: Text, path: [Int]) -> Bool {
  if chain.module_name != module_name { return chain.module_name < module_name }
  any count in 0..path.size {
    chain.step(count) < path[count]
      and every earlier in 0..count { chain.step(earlier) == path[earlier] }
  }
}

// Whether the walk has taken `count` steps, and has kept to its limits.
spec fn Walk.has_taken(self, count: Int) -> Bool {
  @path.size == count
    and (every i in 1..count { @path[i] <= @descent.max_offset })
    and every listed: Chain {
      if @shortlist.has(listed) { @descent.fits(listed) }
    }
}

// The same, and it has yet to list a chain that's below them.
spec fn Walk.is_ready(self, count: Int) -> Bool {
  @has_taken(count) and every listed: Chain {
    if @shortlist.has(listed) { is_behind(listed, @module_name, @path) }
  }
}

// Whether the only chains that it has listed below its path have a next step of less than `offset`.
spec fn Walk.has_only_passed(self, offset: Int) -> Bool {
  every listed: Chain {
    if @shortlist.has(listed) {
      is_behind(listed, @module_name, @path)
        or (is_below(listed, @module_name, @path) and listed.step(@path.size) < offset)
    }
  }
}

// Whether the chains that were listed since `before` are all below the path that it had then.
spec fn Walk.has_only_added_below(self, before: Walk) -> Bool {
  @shortlist.room == before.shortlist.room and every listed: Chain {
    if @shortlist.has(listed) and not before.shortlist.has(listed) {
      before.descent.fits(listed) and is_below(listed, before.module_name, before.path)
    }
  }
}

// Whether the path is as it was before, and so are the frames from `left` up.
spec fn Walk.has_returned_to(self, before: Walk, left: Size) -> Bool {
  @path == before.path and @descent.has_frames_from(before.descent, left)
}

// Whether the walk has dealt with a chain that it met, where it had `left` pointers to go and its
// offsets so far added up to `sum`. The floor has to hold however the chain got there.
spec fn Walk.has_settled(self, chain: Chain, left: Int, sum: Int, floor: Int) -> Bool {
  rest = chain.sum_after(@descent.depth - left)
  is_here = is_below(chain, @module_name, @path) and chain.offsets.sum() == sum + rest
  floor <= rest and (not is_here or @shortlist.accounts_for(chain))
}

// The same, for all the chains that meet it in this frame and whose next step is in
// `start..end`.
spec fn Walk.has_swept(self, start: Int, end: Int, left: Depth, sum: Int, floor: Int) -> Bool {
  every chain: Chain {
    if @descent.meets_between(chain, left, start, end) { @has_settled(chain, left, sum, floor) }
  }
}

// Whether the shortlist accounts for every chain that starts in one of these modules.
spec fn Walk.has_searched(self, globals: [Globals]) -> Bool {
  every chain: Chain {
    if @descent.wants(chain) and any each in globals { starts_in(chain, each, @descent.runs) } {
      @shortlist.accounts_for(chain)
    }
  }
}

// The same, for those that start in some of one module's spans.
spec fn Walk.has_searched_spans(self, globals: Globals, searched: [Span]) -> Bool {
  every chain: Chain {
    if @descent.wants(chain)
        and starts_in(chain, globals, @descent.runs)
        and spans.cover(searched, chain.root) {
      @shortlist.accounts_for(chain)
    }
  }
}

// Whether each chain that the shortlist accounted for before is still accounted for.
spec fn Walk.has_lost_nothing(self, before: Walk) -> Bool {
  every chain: Chain {
    if before.shortlist.accounts_for(chain) { @shortlist.accounts_for(chain) }
  }
}

// A chain whose sum isn't below the cutoff needn't be tried, if it would lose every tie.
proof fn pruning_is_safe(walk: Walk, offset: Int, cutoff: Int) {
  require walk.has_only_passed(offset) and cutoff == walk.shortlist.cutoff()
  require walk.path.size <= walk.descent.depth and every listed: Chain {
    if walk.shortlist.has(listed) { walk.descent.fits(listed) }
  }

  claim every chain: Chain {
    if walk.descent.fits(chain)
        and is_below(chain, walk.module_name, walk.path)
        and chain.step(walk.path.size) >= offset
        and chain.offsets.sum() >= cutoff {
      walk.shortlist.accounts_for(chain)
    }
  } by {
    // The walk met all the listed chains earlier.
    prove every listed: Chain {
      if walk.shortlist.has(listed) { listed.wins_tie(chain) }
    }
  }
}
