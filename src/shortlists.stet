// Keeps the best few of the chains of one depth, which are those whose offsets add up to the least.
// Of two with the same sum, the one that was added first is the better.
import sorted { SortedMap }
import ./chains { Chain }

// This is above the sum of any chain's offsets.
pub const beyond_any_sum = 1 << 48

// A long list has far fewer sums than chains, so grouping them is much quicker than a heap.
type Groups = SortedMap<Int, List<Chain>>

// It only takes chains whose sums are below its ceiling.
pub type Shortlist {
  pub readonly room: Int,
  pub readonly ceiling: Int,
  pub readonly size: Int = 0,
  by_sum: Groups,
} where room >= 1
  claim @size <= @room and are_ranked(@by_sum) and @size == chain_count(@by_sum)
  claim every chain: Chain {
    if holds(@by_sum, chain) { chain.offsets.sum() < @ceiling }
  }

// Each chain is in the group for its sum, and a group is in the order that breaks ties.
spec fn are_ranked(groups: Groups) -> Bool {
  groups.is_valid() and every group in groups.entries() {
    group.value.size > 0
      and (every chain in group.value { chain.offsets.sum() == group.key })
      and every j in 0..group.value.size {
        every i in 0..j { group.value[i].wins_tie(group.value[j]) }
      }
  }
}

spec fn chain_count(groups: Groups) -> Int { groups.entries().sum(group => group.value.size) }

spec fn holds(groups: Groups, chain: Chain) -> Bool {
  any group in groups.entries() { group.value.has(chain) }
}

pub spec fn Shortlist.has(self, chain: Chain) -> Bool { holds(@by_sum, chain) }

// Whether the chain is on the list, or the list is full of better ones.
pub spec fn Shortlist.has_or_beats(self, chain: Chain) -> Bool {
  @has(chain)
    or (@size == @room and every listed: Chain {
      if @has(listed) { listed.ranks_above(chain) }
    })
}

pub spec fn Shortlist.accounts_for(self, chain: Chain) -> Bool {
  @has_or_beats(chain) or chain.offsets.sum() >= @ceiling
}

pub fn Shortlist.new(room: Int, ceiling: Int = beyond_any_sum) -> Shortlist {
  claim result.room == room and result.ceiling == ceiling
  claim every chain: Chain { not result.has(chain) }

  Shortlist { room, ceiling, by_sum: SortedMap() }
}

pub fn Shortlist.is_full(self) -> Bool { @size == @room }

// A chain gets on the list only if its sum is below this.
pub fn Shortlist.cutoff(self) -> Int {
  claim result <= @ceiling
  claim result == @ceiling
    or (@size == @room and every listed: Chain {
      if @has(listed) { listed.offsets.sum() <= result }
    })

  if @is_full() and @by_sum.last() is some(worst) { worst.key } else { @ceiling }
}

// If there's no room, the worst chain is dropped, which may be this one.
pub fn Shortlist.add(edit self, take chain: Chain) {
  proved require every listed: Chain {
    if @has(listed) { listed.wins_tie(chain) }
  }

  claim @room == old @room and @accounts_for(old chain)
  claim every other: Chain {
    if (old self).accounts_for(other) { @accounts_for(other) }
  }

  claim every listed: Chain {
    if @has(listed) { listed == old chain or (old self).has(listed) }
  }

  if chain.offsets.sum() >= @ceiling { return }
  push(edit @by_sum, chain)
  if @size < @room {
    @size += 1
    return
  }

  dropped = pop_worst(edit @by_sum)
  prove every other: Chain {
    if (old self).has_or_beats(other) and not (old self).has(other) {
      every listed: Chain {
        if holds(@by_sum, listed) { listed.ranks_above(other) }
      }
    }
  } by {
    prove every listed: Chain {
      if holds(@by_sum, listed) { listed.ranks_above(other) }
    } by {
      if listed == old chain { chains.ranks_are_ordered(listed, dropped, other) }
    }
  }
}

pub fn Shortlist.best_first(take self) -> List<Chain> {
  claim result.size == (old self).size
  claim every chain: Chain { result.has(chain) == (old self).has(chain) }
  claim every j in 0..result.size {
    every i in 0..j { result[i].ranks_above(result[j]) }
  }

  Shortlist { by_sum, size, .. } = take self
  var rest = by_sum, chains = List<Chain>()
  while chains.size < size {
    invariant are_ranked(rest) and chains.size + chain_count(rest) == size
    invariant every chain: Chain {
      (old self).has(chain) == (chains.has(chain) or holds(rest, chain))
    }

    invariant every better: Chain {
      if holds(rest, better) {
        every chain in chains { better.ranks_above(chain) }
      }
    }

    invariant every j in 0..chains.size {
      every i in 0..j { chains[j].ranks_above(chains[i]) }
    }

    chains.push(pop_worst(edit rest))
  }

  chains.reverse()
  chains
}

fn push(edit groups: Groups, take chain: Chain) {
  proved require are_ranked(groups)
  proved require every listed: Chain {
    if holds(groups, listed) { listed.wins_tie(chain) }
  }

  claim are_ranked(groups) and chain_count(groups) == chain_count(old groups) + 1
  claim every other: Chain {
    holds(groups, other) == (other == old chain or holds(old groups, other))
  }

  sum = chain.offsets.sum()
  if edit groups.get(sum) is some(group) { group.push(chain) } else { _ = groups.put(sum, [chain]) }
}

// Removes the chain that all the others rank above.
fn pop_worst(edit groups: Groups) -> Chain {
  proved require are_ranked(groups)
  claim are_ranked(groups) and chain_count(groups) == chain_count(old groups) - 1
  claim every chain: Chain {
    holds(old groups, chain) == (chain == result or holds(groups, chain))
  }

  claim every chain: Chain {
    if holds(groups, chain) { chain.ranks_above(result) }
  }

  last = groups.pop_last() else panic("the shortlist is empty")
  sum = last.key
  var group = take last.value
  worst = group.pop() else panic("a group is empty")
  if not group.is_empty() { _ = groups.put(sum, group) }
  worst
}

type Small = Int where 1 <= it <= 5

test "a shortlist is the start of a stable sort" (sums: List<Small>, room: Small) {
  chains =
    List.filled_by(sums.size, root => Chain { module_name: "game", root, offsets: [sums[root]] })
  var shortlist = Shortlist(room)
  for chain in chains {
    if chain.offsets[0] < shortlist.cutoff() { shortlist.add(chain) }
  }

  expect shortlist.best_first() == chains.sorted_by(chain => chain.offsets[0]).first_items(room)
}
