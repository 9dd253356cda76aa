// Keeps the best few of the chains of one depth, which are those whose offsets add up to the least.
// Of two with the same sum, the one that was added first is the better.
import ./chains { Chain }

// This is above the sum of any chain's offsets.
pub const beyond_any_sum = 1 << 48

type Entry { sum: Int, arrival: Int, chain: Chain }

pub type Shortlist { room: Int, worst_first: Heap<Entry>, arrivals: Int = 0 } where room >= 1

pub fn Shortlist.new(room: Int) -> Shortlist { Shortlist { room, worst_first: Heap() } }

// A chain gets on the list only if its sum is below this.
pub fn Shortlist.cutoff(self) -> Int {
  if @worst_first.size == @room and @worst_first.peek() is some(worst) {
    worst.sum
  } else {
    beyond_any_sum
  }
}

// If there's no room, the worst chain is dropped, which may be this one.
pub fn Shortlist.add(edit self, take chain: Chain) {
  @worst_first.push(Entry { sum: chain.offsets.sum(), arrival: @arrivals, chain }, is_worse)
  if @worst_first.size > @room { _ = @worst_first.pop(is_worse) }
  @arrivals += 1
}

pub fn Shortlist.best_first(take self) -> List<Chain> {
  var chains = List<Chain>()
  while @worst_first.pop(is_worse) is some(entry) { chains.push(entry.chain) }
  chains.reverse()
  chains
}

fn is_worse(a: Entry, b: Entry) -> Bool { (a.sum, a.arrival) > (b.sum, b.arrival) }

type Small = Int where 1 <= it <= 5

test "a shortlist is the start of a stable sort" (sums: List<Small>, room: Small) {
  chains = List.filled_by(sums.size, root => Chain { base: "game", root, offsets: [sums[root]] })
  var shortlist = Shortlist(room)
  for chain in chains {
    if chain.offsets[0] < shortlist.cutoff() { shortlist.add(chain) }
  }

  expect shortlist.best_first() == chains.sorted_by(chain => chain.offsets[0]).first_items(room)
}
