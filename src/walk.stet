// The walk down the trails, which finds the best chains of one depth.
part of search

// Where a walk is, after it has followed some of a chain's pointers. The lists have an item for
// each run.
type Frame {
  bases: List<u64>,        // the addresses that the next offset is added to
  first_slots: List<Int>,  // where the block that's being swept starts
}

// A depth-first walk over the chains of one depth. It meets them in the order that breaks ties.
type Walk {
  runs: [Run],
  trails: [Trail],
  depth: Depth,
  max_offset: Offset,
  shortlist: Shortlist,
  memo: Memo,    // the floor of each place
  counts: Memo,  // how many chains go on from each place, if the walk is counting
  steps_left: Int,
  patience: Int,  // it stops when it has dropped this many more chains
  module_name: Text = "",
  path: List<Int> = [],  // the root and the offsets that have been taken so far
  frames: List<Frame>,   // indexed by the number of pointers that are left to follow
}
  claim sweeps.have_one_pointer_size(@runs) and @frames.size == @depth + 1
  claim every frame in @frames {
    frame.bases.size == @runs.size and frame.first_slots.size == @runs.size
  }

  // The trails lack no valid chain, and the memo never overstates what one would cost.
  claim are_whole(@trails, @runs, @max_offset, @depth) and @memo.run_count() == @runs.size
  claim has_true_floors(@memo, @runs, @depth, @max_offset)

// A larger memo misses the cache more often than it saves a sweep.
const max_memo_entries = 1 << 18

fn Walk.new(
  runs: [Run],
  trails: [Trail],
  depth: Depth,
  max_offset: Offset,
  take shortlist: Shortlist,
  steps_left: Int,
  patience: Count,
) -> Walk {
  proved require sweeps.have_one_pointer_size(runs) and are_whole(trails, runs, max_offset, depth)

  frame = Frame { bases: List.filled(runs.size, u64(0)), first_slots: List.filled(runs.size, 0) }
  count_entries = if shortlist.room == 0 { min(patience, max_memo_entries) } else { 1 }
  Walk {
    runs,
    trails,
    depth,
    max_offset,
    shortlist,
    memo: Memo(runs.size, min(runs[0].snapshot.slot_count(), max_memo_entries)),
    counts: Memo(runs.size + 1, count_entries),
    steps_left,
    patience,
    frames: List.filled(depth + 1, frame),
  }
}

type OutOfSteps {}

fn Walk.take_step(edit self) {
  if @steps_left == 0 { fail OutOfSteps {} }
  @steps_left -= 1
}

type OutOfPatience {}

fn Walk.drop_chains(edit self, count: Int) {
  @patience -= count
  if @patience <= 0 { fail OutOfPatience {} }
}

// Why a walk stopped.
type Stop = finished | out_of_steps | out_of_patience

fn Walk.try_all(edit self, globals: [Globals]) -> Stop {
  proved require @can_start(globals)
  claim @shortlist.room == old @shortlist.room
  claim every listed: Chain {
    if @shortlist.has(listed) { (old self).fits(listed) }
  }

  claim if result == :finished { @has_searched(globals) }

  for done, each in globals {
    // No chain that starts in an earlier module has been missed.
    invariant @has_searched(globals[..done])

    @start_from(each) catch failure {
      return match failure {
        OutOfSteps(_) => :out_of_steps
        OutOfPatience(_) => :out_of_patience
      }
    }
  }

  :finished
}

fn Walk.start_from(edit self, globals: Globals) {
  proved require @depth >= 1 and @path.is_empty() and globals.bases.size == @runs.size
  proved require every listed: Chain {
    if @shortlist.has(listed) { @fits(listed) and listed.module_name < globals.name }
  }

  claim @shortlist.room == old @shortlist.room and every listed: Chain {
    if @shortlist.has(listed) {
      (old self).fits(listed) and listed.module_name <= globals.name
    }
  }

  claim if succeeds {
    @path.is_empty() and @has_lost_nothing(old self) and @has_searched_spans(globals, globals.spans)
  }

  @module_name = globals.name
  @frames[@depth].bases = globals.bases
  for done, span in globals.spans {
    invariant @path.is_empty()
      and @module_name == globals.name
      and @frames[@depth].bases == globals.bases

    // The spans ascend, so the walk still meets the roots in the order that breaks ties.
    invariant @has_taken(0)
      and @has_only_passed(if done == 0 { 0 } else { globals.spans[done - 1].end })
    invariant @has_searched_spans(globals, globals.spans[..done])

    _ = @sweep(@depth, 0, u64(span.start), u64(span.end - 1))
  }
}

// Tries each offset from `first_offset` to `last_offset` that leads to a pointer on all the trails.
// `sum` is that of the offsets so far, and `left` counts the pointers that are still to be
// followed.
//
// This and the methods below return a floor for the memo: the rest of any chain from here has
// offsets that add up to at least that much. It's `beyond_any_sum` at a dead end.
fn Walk.sweep(edit self, left: Depth, sum: Int, first_offset: u64, last_offset: u64) -> Int {
  proved require left >= 1 and @has_taken(@depth - left) and @has_only_passed(first_offset)
  proved require first_offset <= last_offset < 1 << 56
  proved require left == @depth or (first_offset == 0 and last_offset == @max_offset)
  claim @has_only_added_below(old self)
  claim if succeeds {
    @has_returned_to(old self, left + 1) and @frames[left].bases == old @frames[left].bases
  }

  claim if succeeds {
    @has_lost_nothing(old self)
      and @has_only_passed(last_offset + 1)
      and @has_swept(first_offset, last_offset + 1, left, sum, result)
  }

  spec bases = @frames[left].bases
  spec count = @depth - left
  proof chains_keep_to_trails(self, left, bases)
  shift = @runs[0].snapshot.pointer_size.shift
  var floor = beyond_any_sum
  var block_offset =
    sweeps.first_aligned_offset(@runs, @frames[left].bases, first_offset) else return floor
  while block_offset <= last_offset {
    invariant @has_returned_to(old self, left + 1) and @frames[left].bases == bases
    invariant sweeps.are_aligned(@runs, bases, block_offset)

    // Each chain that it has listed has a smaller offset here, and it has dealt with all of those.
    invariant @has_only_added_below(old self) and @has_only_passed(block_offset)
    invariant @has_lost_nothing(old self)
      and @has_swept(first_offset, block_offset, left, sum, floor)

    @take_step()
    edit frame = @frames[left]
    block = sweeps.block_at(@runs, @trails, left, frame.bases, block_offset, edit frame.first_slots)
      else break

    var bits = block.bits
    spec first_slots = @frames[left].first_slots
    spec var next_offset = Int(block_offset)
    while bits != 0 {
      invariant @has_returned_to(old self, left + 1) and @frames[left].bases == bases
      invariant @frames[left].first_slots == first_slots

      // Each chain that it has listed has an earlier bit here, so a new one loses any tie.
      invariant @has_only_added_below(old self) and @has_only_passed(next_offset)
      invariant block_offset <= next_offset <= block_offset + block.size
      invariant every bit in 0..64 {
        has_bit(bits, bit)
          == (has_bit(block.bits, bit) and next_offset <= block_offset + (bit << shift))
      }

      invariant @has_lost_nothing(old self)
        and @has_swept(first_offset, next_offset, left, sum, floor)

      bit = bits.trailing_zeros()
      prove every chain: Chain {
        if @meets(chain, left, bases)
            and next_offset <= chain.step(count) <= block_offset + (bit << shift) {
          chain.step(count) == block_offset + (bit << shift) and @meets_at_bit(chain, left, bit)
        }
      }

      bits &= bits - 1
      offset = Int(block_offset) + (bit << shift)
      prove @has_swept(first_offset, offset, left, sum, floor)
      if offset > Int(last_offset) { return floor }

      // A root's offset is only where a global happens to be, so it doesn't count against a chain.
      cost = if left == @depth { 0 } else { offset }
      proof pruning_is_safe(self, offset, @shortlist.cutoff())
      if sum + cost >= @shortlist.cutoff() { return min(floor, cost) }
      @path.push(offset)
      floor = min(floor, cost + @follow(left, bit, sum + cost))
      _ = @path.pop()
      spec next_offset = offset + 1
    }

    block_offset += block.size
  }

  floor
}

// Follows the pointer that's at `bit` of the block, in every run.
fn Walk.follow(edit self, left: Depth, bit: Int, sum: Int) -> Int {
  proved require 1 <= left <= @depth and @is_ready(@depth - left + 1)
  claim @has_only_added_below(old self)
  claim if succeeds {
    @has_returned_to(old self, left) and @has_lost_nothing(old self)
  }

  claim every chain: Chain {
    if succeeds and (old self).meets_at_bit(chain, left, bit) {
      @has_settled(chain, left - 1, sum, result)
    }
  }

  @take_step()
  next = left - 1
  for i, run in @runs {
    invariant every done in 0..i {
      slot = old @frames[left].first_slots[done] + bit
      0 <= slot < @runs[done].snapshot.slot_count()
        and @frames[next].bases[done] == @runs[done].snapshot.word(slot)
    }

    @frames[next].bases[i] = run.snapshot.word(@frames[left].first_slots[i] + bit)
  }

  prove every chain: Chain {
    if (old self).meets_at_bit(chain, left, bit) { @meets(chain, next, @frames[next].bases) }
  }

  if next == 0 { return @finish(sum) }

  // The trails' first level is so sparse that it's quicker to sweep than to ask the memo.
  if next == 1 and not @is_counting() { return @sweep(next, sum, 0, u64(@max_offset)) }

  known = @memo.recall(u8(next), @frames[next].bases)
  prove is_floor(known, @runs, @depth, @max_offset, next, @frames[next].bases)
  proof pruning_is_safe(self, 0, @shortlist.cutoff())
  if sum + known >= @shortlist.cutoff() { return known }
  if @is_counting() {
    count = @counts.recall(u8(next), @count_key(next, sum))
    @drop_chains(count)
    if count > 0 { return known }
  }

  patience = @patience
  floor = @sweep(next, sum, 0, u64(@max_offset))
  @memo.record(u8(next), @frames[next].bases, floor)
  if @is_counting() {
    @counts.record(u8(next), @count_key(next, sum), patience - @patience)
  }

  floor
}

// Lists the chain if the last pointer is the same offset below the value in every run.
fn Walk.finish(edit self, sum: Int) -> Int {
  proved require @depth >= 1 and @is_ready(@depth)
  claim @has_only_added_below(old self)
    and @has_returned_to(old self, 0)
    and @has_lost_nothing(old self)
  claim every chain: Chain {
    if succeeds and @meets(chain, 0, @frames[0].bases) { @has_settled(chain, 0, sum, result) }
  }

  prove every chain: Chain {
    if @meets(chain, 0, @frames[0].bases) {
      chain.sum_after(@depth) == chain.step(@depth)
        and every i in 0..@runs.size { @frames[0].bases[i] + chain.step(@depth) == @runs[i].marked }
    }
  }

  offset = Int(offset_to_value(@runs, @frames[0].bases) else return beyond_any_sum)
  if offset > @max_offset { return beyond_any_sum }
  proof pruning_is_safe(self, 0, @shortlist.cutoff())
  if sum + offset < @shortlist.cutoff() {
    if @shortlist.is_full() { @drop_chains(1) }
    if @is_counting() { return offset }
    offsets = List.filled_by(@depth, i => Offset(@path.get(i + 1) else offset))
    found = Chain { module_name: @module_name, root: @path[0], offsets }

    // No other valid chain is below this path.
    prove every chain: Chain {
      if @meets(chain, 0, @frames[0].bases) and is_below(chain, @module_name, @path) {
        chain == found
      }
    }

    @shortlist.add(found)
  }

  offset
}

// Returns the offset from `bases` to the marked address, if it's the same in every run.
fn offset_to_value(runs: [Run], bases: [u64]) -> u64? {
  offset = try runs[0].marked.checked_sub(bases[0])
  for i in 1..runs.size {
    if runs[i].marked.checked_sub(bases[i]) != offset { return none }
  }

  offset
}
