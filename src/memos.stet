// Remembers what a walk learned at the places where it has been, since many chains meet at the same
// objects. A place is an address in each run, and a number of pointers that are left to follow.
// What's known of it is one number.
//
// It's a cache of a fixed size, where a new place evicts an old one. The whole place is compared,
// and not just its hash, so a collision can only cost time.

// An entry is one word for the number and the pointers left, and then the addresses.
pub type Memo { words: List<u64>, entry_size: Size, entry_count: Size }
  claim @entry_size > 0 and @entry_count > 0 and @words.size == @entry_size * @entry_count

pub spec fn Memo.run_count(self) -> Int { @entry_size - 1 }

// Whether some entry has this number for this place. A number of 0 says nothing.
pub spec fn Memo.has(self, left: u8, bases: [u64], number: Int) -> Bool {
  number > 0 and any entry in 0..@entry_count { @entry_is(entry, left, bases, number) }
}

spec fn Memo.entry_is(self, entry: Int, left: u8, bases: [u64], number: Int) -> Bool {
  at = entry * @entry_size
  0 <= at
    and at + @entry_size <= @words.size
    and @words[at] == number * 256 + left
    and bases.size == @run_count()
    and every i in 0..bases.size { @words[at + 1 + i] == bases[i] }
}

pub fn Memo.new(run_count: Size, entry_count: Size) -> Memo {
  require entry_count > 0
  claim result.run_count() == run_count
  claim every left: u8 {
    every bases: List<u64> {
      every number: Int { not result.has(left, bases, number) }
    }
  }

  entry_size = run_count + 1
  Memo { words: List.filled(entry_size * entry_count, u64(0)), entry_size, entry_count }
}

// Returns 0 for a place that it doesn't know.
pub fn Memo.recall(self, left: u8, bases: [u64]) -> Int {
  claim if bases.size == @run_count() { result == 0 or @has(left, bases, result) }

  @number_in(@entry_for(hash_of(left, bases)), left, bases)
}

pub fn Memo.record(edit self, left: u8, bases: [u64], number: Int) {
  claim @run_count() == (old self).run_count()

  // It learns nothing about any other place.
  claim if bases.size == @run_count() {
    every other_left: u8 {
      every other_bases: List<u64> {
        every other_number: Int {
          if @has(other_left, other_bases, other_number)
              and not (old self).has(other_left, other_bases, other_number) {
            other_left == left and other_bases == bases and other_number == number
          }
        }
      }
    }
  }

  @fill(@entry_for(hash_of(left, bases)), left, bases, number)
}

// Returns 0 if the entry is for another place.
inline fn Memo.number_in(self, entry: Int, left: u8, bases: [u64]) -> Int {
  at = entry * @entry_size
  if u8.wrap(@words[at]) != left { return 0 }
  for i, base in bases {
    if @words[at + 1 + i] != base { return 0 }
  }

  Int(@words[at] >> 8)
}

inline fn Memo.fill(edit self, entry: Int, left: u8, bases: [u64], number: Int) {
  at = entry * @entry_size
  @words[at] = (u64(number) << 8) | left
  for i, base in bases { @words[at + 1 + i] = base }
}

fn Memo.entry_for(self, hash: u64) -> Int {
  claim 0 <= result < @entry_count

  Int(hash.mul_high(u64(@entry_count)))
}

fn hash_of(left: u8, bases: [u64]) -> u64 {
  var hash = u64(left)
  for base in bases { hash = mix(hash, base) }
  hash
}

fn mix(hash: u64, word: u64) -> u64 { (hash.rotate_left(29) ^ word) *% 0x9e37_79b9_7f4a_7c15 }

// Remembers how many chains go on from a place. That also depends on the sum of the offsets that
// led there, so each entry has a sum too.
pub type CountMemo { counts: Memo, sums: List<Int> }
  claim @sums.size == @counts.entry_count

pub spec fn CountMemo.has(self, left: u8, bases: [u64], sum: Int, count: Int) -> Bool {
  count > 0 and any entry in 0..@sums.size {
    @sums[entry] == sum and @counts.entry_is(entry, left, bases, count)
  }
}

pub fn CountMemo.new(run_count: Size, entry_count: Size) -> CountMemo {
  claim result.counts.run_count() == run_count
  claim every left: u8, bases: List<u64>, sum: Int, count: Int {
    not result.has(left, bases, sum, count)
  }

  CountMemo { counts: Memo(run_count, entry_count), sums: List.filled(entry_count, 0) }
}

// Returns 0 for a place that it doesn't know with this sum.
pub fn CountMemo.recall(self, left: u8, bases: [u64], sum: Int) -> Int {
  claim if bases.size == @counts.run_count() { result == 0 or @has(left, bases, sum, result) }

  entry = @entry_for(left, bases, sum)
  if @sums[entry] == sum { @counts.number_in(entry, left, bases) } else { 0 }
}

pub fn CountMemo.record(edit self, left: u8, bases: [u64], sum: Int, count: Int) {
  // It learns nothing about any other place or sum.
  claim if bases.size == @counts.run_count() {
    every other_left: u8, other_bases: List<u64>, other_sum: Int, other_count: Int {
      if @has(other_left, other_bases, other_sum, other_count)
          and not (old self).has(other_left, other_bases, other_sum, other_count) {
        other_left == left and other_bases == bases and other_sum == sum and other_count == count
      }
    }
  }

  entry = @entry_for(left, bases, sum)
  @sums[entry] = sum
  @counts.fill(entry, left, bases, count)
}

fn CountMemo.entry_for(self, left: u8, bases: [u64], sum: Int) -> Int {
  @counts.entry_for(mix(hash_of(left, bases), u64(sum)))
}

test "a place that shares an entry isn't mistaken for another" {
  var memo = Memo(2, 1)
  memo.record(3, [10, 20], 99)
  expect memo.recall(3, [10, 20]) == 99
  expect memo.recall(2, [10, 20]) == 0
  expect memo.recall(3, [11, 20]) == 0 and memo.recall(3, [10, 21]) == 0
}

test "a count is only recalled for its own place and sum" {
  var memo = CountMemo(2, 1)
  memo.record(3, [10, 20], 8, 99)
  expect memo.recall(3, [10, 20], 8) == 99
  expect memo.recall(3, [10, 20], 0) == 0
  expect memo.recall(2, [10, 20], 8) == 0 and memo.recall(3, [10, 21], 8) == 0
}
