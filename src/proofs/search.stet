// What the search knows between one depth and the next.
part of search

spec fn are_in_order(globals: [Globals]) -> Bool {
  every j in 0..globals.size {
    every i in 0..j { globals[i].name < globals[j].name }
  }
}

// Whether a chain that works in every run can start in these globals.
spec fn starts_in(chain: Chain, globals: Globals, runs: [Run]) -> Bool {
  chain.module_name == globals.name
    and spans.cover(globals.spans, chain.root)
    and globals.bases.size == runs.size
    and every i in 0..runs.size { chain.base_after(runs[i].snapshot, 0) == globals.bases[i] }
}

// Whether each run has a trail of `depth` levels, which lacks no slot of a valid chain.
spec fn are_whole(trails: [Trail], runs: [Run], max_offset: Int, depth: Int) -> Bool {
  trails.size == runs.size
    and every i in 0..runs.size { trails[i].covers(runs[i], max_offset, depth) }
}

// Whether each answer of fewer than `depth` pointers is listed, or the list is full of better ones.
spec fn has_all_below(chains: [Chain], depth: Int, runs: [Run], limits: Limits) -> Bool {
  every chain: Chain {
    if limits.allow(chain) and chain.walks_in_all(runs) and chain.offsets.size < depth {
      chains.has(chain)
        or (chains.size == limits.max_chains
          and every listed in chains { listed.comes_before(chain) })
    }
  }
}

// Once a trail has an empty level, there's no chain of that depth or more.
proof fn none_is_this_deep(trails: [Trail], runs: [Run], max_offset: Int, depth: Int) {
  require depth >= 1 and are_whole(trails, runs, max_offset, depth)
  require any trail in trails {
    every slot: Int { not trail.has(depth, slot) }
  }

  claim every chain: Chain {
    if chain.has_offsets_up_to(max_offset) and chain.walks_in_all(runs) {
      chain.offsets.size < depth
    }
  }
}
