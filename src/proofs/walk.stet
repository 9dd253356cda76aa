// What the walk knows as it goes. A path is a root and some offsets, and the chains *below* it are
// those that start with them.
part of search

spec fn are_in_order(globals: [Globals]) -> Bool {
  every j in 0..globals.size {
    every i in 0..j { globals[i].name < globals[j].name }
  }
}

spec fn is_below(chain: Chain, base: Text, path: [Int]) -> Bool {
  chain.base == base and every count in 0..path.size { chain.step(count) == path[count] }
}

// Whether the walk meets the chain before any of those that are below the path.
spec fn is_behind(chain: Chain, base: Text, path: [Int]) -> Bool {
  if chain.base != base { return chain.base < base }
  any count in 0..path.size {
    chain.step(count) < path[count]
      and every earlier in 0..count { chain.step(earlier) == path[earlier] }
  }
}

spec fn Walk.fits(self, chain: Chain) -> Bool {
  chain.offsets.size == @depth and chain.has_offsets_up_to(@max_offset)
}

// Whether the walk has taken `count` steps, and has yet to list a chain that's below them.
spec fn Walk.is_ready(self, count: Int) -> Bool {
  @path.size == count
    and (every i in 1..count { @path[i] <= @max_offset })
    and every listed: Chain {
      if @shortlist.has(listed) { @fits(listed) and is_behind(listed, @base, @path) }
    }
}

// The same, but it may have listed some whose next step is less than `offset`.
spec fn Walk.has_only_passed(self, offset: Int) -> Bool {
  every listed: Chain {
    if @shortlist.has(listed) {
      is_behind(listed, @base, @path)
        or (is_below(listed, @base, @path) and listed.step(@path.size) < offset)
    }
  }
}

// Whether the chains that were listed since `before` are all below the path that it had then.
spec fn Walk.has_only_added_below(self, before: Walk) -> Bool {
  @shortlist.room == before.shortlist.room and every listed: Chain {
    if @shortlist.has(listed) and not before.shortlist.has(listed) {
      before.fits(listed) and is_below(listed, before.base, before.path)
    }
  }
}

// Whether the path is as it was before, and so are the frames from `left` up.
spec fn Walk.has_returned_to(self, before: Walk, left: Size) -> Bool {
  @path == before.path and every i in left..@frames.size { before.frames.get(i) == @frames[i] }
}
