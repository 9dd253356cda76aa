// Keeps the best few of the chains of one depth, which are those whose offsets add up to the least.
// Of two with the same sum, the one that was added first is the better.
import ./chains { Chain }

// This is above the sum of any chain's offsets.
pub const beyond_any_sum = 1 << 48

type Entry { sum: Int, arrival: Int, chain: Chain }

pub type Shortlist { pub readonly room: Int, worst_first: Heap<Entry>, arrivals: Int = 0 }
  where room >= 1
  claim @worst_first.size <= @room
  claim is_ranked(@worst_first.items(), @arrivals)

// The entries are a heap, and they arrived in the order that breaks ties.
spec fn is_ranked(entries: [Entry], arrivals: Int) -> Bool {
  is_heap(entries, is_worse)
    and entries.all_distinct(entry => entry.arrival)
    and (every entry in entries {
      entry.sum == entry.chain.offsets.sum() and entry.arrival < arrivals
    })
    and every a in entries {
      every b in entries {
        if a.arrival < b.arrival { a.chain.wins_tie(b.chain) }
      }
    }
}

pub spec fn Shortlist.size(self) -> Int { @worst_first.size }

pub spec fn Shortlist.has(self, chain: Chain) -> Bool {
  any entry in @worst_first.items() { entry.chain == chain }
}

// Whether the chain is on the list, or the list is full of better ones.
pub spec fn Shortlist.accounts_for(self, chain: Chain) -> Bool {
  @has(chain)
    or (@size() == @room and every listed: Chain {
      if @has(listed) { listed.ranks_above(chain) }
    })
}

pub fn Shortlist.new(room: Int) -> Shortlist {
  claim result.room == room and every chain: Chain { not result.has(chain) }

  Shortlist { room, worst_first: Heap() }
}

// A chain gets on the list only if its sum is below this.
pub fn Shortlist.cutoff(self) -> Int {
  claim result == beyond_any_sum
    or (@size() == @room and every listed: Chain {
      if @has(listed) { listed.offsets.sum() <= result }
    })

  if @worst_first.size == @room and @worst_first.peek() is some(worst) {
    worst.sum
  } else {
    beyond_any_sum
  }
}

// If there's no room, the worst chain is dropped, which may be this one.
pub fn Shortlist.add(edit self, take chain: Chain) {
  proved require every listed: Chain {
    if @has(listed) { listed.wins_tie(chain) }
  }

  claim @room == old @room and @accounts_for(old chain)
  claim every other: Chain {
    if (old self).accounts_for(other) { @accounts_for(other) }
  }

  claim every listed: Chain {
    if @has(listed) { listed == old chain or (old self).has(listed) }
  }

  spec before = @worst_first.items()
  prove every entry in before { entry.chain.wins_tie(chain) }
  @worst_first.push(Entry { sum: chain.offsets.sum(), arrival: @arrivals, chain }, is_worse)
  @arrivals += 1
  if @worst_first.size > @room {
    dropped = pop_worst(edit @worst_first, proof_only(@arrivals))
    prove every other: Chain {
      if (old self).accounts_for(other) and not (old self).has(other) {
        every entry in @worst_first.items() { entry.chain.ranks_above(other) }
      }
    } by {
      prove every entry in before { entry.chain.ranks_above(other) }
      prove every entry in @worst_first.items() { entry.chain.ranks_above(other) } by {
        if entry.arrival == old @arrivals { chains.ranks_are_ordered(entry.chain, dropped, other) }
      }
    }
  }
}

pub fn Shortlist.best_first(take self) -> List<Chain> {
  claim result.size == (old self).size()
  claim every chain: Chain { result.has(chain) == (old self).has(chain) }
  claim every j in 0..result.size {
    every i in 0..j { result[i].ranks_above(result[j]) }
  }

  Shortlist { worst_first, arrivals, .. } = take self
  var rest = worst_first, chains = List<Chain>()
  while not rest.is_empty() {
    invariant is_ranked(rest.items(), arrivals) and chains.size + rest.size == (old self).size()
    invariant every chain: Chain {
      (old self).has(chain)
        == (chains.has(chain) or any entry in rest.items() { entry.chain == chain })
    }

    invariant every entry in rest.items() {
      every chain in chains { entry.chain.ranks_above(chain) }
    }

    invariant every j in 0..chains.size {
      every i in 0..j { chains[j].ranks_above(chains[i]) }
    }

    chains.push(pop_worst(edit rest, proof_only(arrivals)))
  }

  chains.reverse()
  chains
}

// Removes the chain that all the others rank above.
fn pop_worst(edit entries: Heap<Entry>, arrivals: ProofOnly<Int>) -> Chain {
  proved require is_ranked(entries.items(), arrivals)
  claim is_ranked(entries.items(), arrivals) and entries.size == old entries.size - 1
  claim every entry in entries.items() {
    old entries.items().has(entry) and entry.chain.ranks_above(result)
  }

  claim every entry in old entries.items() { entries.items().has(entry) or entry.chain == result }
  claim any entry in old entries.items() {
    entry.chain == result and not entries.items().has(entry)
  }

  worst = entries.pop(is_worse) else panic("the shortlist is empty")
  worst.chain
}

fn is_worse(a: Entry, b: Entry) -> Bool { (a.sum, a.arrival) > (b.sum, b.arrival) }

type Small = Int where 1 <= it <= 5

test "a shortlist is the start of a stable sort" (sums: List<Small>, room: Small) {
  chains = List.filled_by(sums.size, root => Chain { base: "game", root, offsets: [sums[root]] })
  var shortlist = Shortlist(room)
  for chain in chains {
    if chain.offsets[0] < shortlist.cutoff() { shortlist.add(chain) }
  }

  expect shortlist.best_first() == chains.sorted_by(chain => chain.offsets[0]).first_items(room)
}
