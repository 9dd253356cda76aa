// Remembers what a walk learned at the places where it has been, since many chains meet at the same
// objects. A place is an address in each run, and a number of pointers that are left to follow.
// What's known of it is a floor: the offsets of any chain from there add up to at least that much.
//
// It's a cache of a fixed size, where a new place evicts an old one. The whole place is compared,
// and not just its hash, so a collision can only cost time.

// An entry is one word for the floor and the pointers left, and then the addresses.
pub type Memo { words: List<u64>, entry_size: Size, entry_count: Size }

pub fn Memo.new(run_count: Size, entry_count: Size) -> Memo {
  require entry_count > 0

  entry_size = run_count + 1
  Memo { words: List.filled(entry_size * entry_count, u64(0)), entry_size, entry_count }
}

// Returns 0 for a place that it doesn't know.
pub fn Memo.floor(self, left: u8, bases: [u64]) -> Int {
  at = @entry_for(left, bases)
  if u8.wrap(@words[at]) != left { return 0 }
  for i, base in bases {
    if @words[at + 1 + i] != base { return 0 }
  }

  Int(@words[at] >> 8)
}

pub fn Memo.record(edit self, left: u8, bases: [u64], floor: Int) {
  at = @entry_for(left, bases)
  @words[at] = (u64(floor) << 8) | left
  for i, base in bases { @words[at + 1 + i] = base }
}

fn Memo.entry_for(self, left: u8, bases: [u64]) -> Int {
  var hash = u64(left)
  for base in bases {
    hash = (hash.rotate_left(29) ^ base) *% 0x9e37_79b9_7f4a_7c15
  }

  Int(hash.mul_high(u64(@entry_count))) * @entry_size
}

test "a place that shares an entry isn't mistaken for another" {
  var memo = Memo(2, 1)
  memo.record(3, [10, 20], 99)
  expect memo.floor(3, [10, 20]) == 99
  expect memo.floor(2, [10, 20]) == 0
  expect memo.floor(3, [11, 20]) == 0 and memo.floor(3, [10, 21]) == 0
}
