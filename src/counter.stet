// Counts the chains of one depth whose sums are below a ceiling, without listing them.
part of search

type Counter {
  ceiling: Int,
  enough: Count,  // it stops when it has counted this many
  count: Int = 0,
  counts: CountMemo,
}

// Whether at least `enough` chains have sums below the ceiling.
fn has_enough_below(edit descent: Descent, globals: [Globals], ceiling: Int, enough: Count) -> Bool
    fails OutOfSteps {
  proved require descent.can_search(globals)
  claim descent.has_same_task(old descent)

  counts = CountMemo(descent.runs.size, min(enough, max_memo_entries))
  var counter = Counter { ceiling, enough, counts }
  for each in globals {
    counter.start_from(edit descent, each) catch CountedEnough(_) { return true }
  }

  false
}

type CountedEnough {}

fn Counter.add(edit self, count: Int) {
  @count += count
  if @count >= @enough { fail CountedEnough {} }
}

fn Counter.start_from(edit self, edit descent: Descent, globals: Globals) {
  proved require descent.depth >= 1 and globals.bases.size == descent.runs.size
  claim descent.has_same_task(old descent)

  descent.start_at(globals)
  for span in globals.spans {
    _ = @sweep(edit descent, descent.depth, 0, u64(span.start), u64(span.end - 1))
  }
}

// Counts the chains whose next offset is from `first_offset` to `last_offset`. `sum` is that of the
// offsets so far. This and `follow` return the floor of the place.
fn Counter.sweep(
  edit self,
  edit descent: Descent,
  left: Depth,
  sum: Int,
  first_offset: u64,
  last_offset: u64,
) -> Int {
  proved require 1 <= left <= descent.depth and first_offset <= last_offset < 1 << 56
  claim descent.has_same_task(old descent)
  claim if succeeds {
    descent.has_only_swept(old descent, left)
      and descent.is_floor_between(result, left, first_offset, last_offset + 1)
  }

  var floor = beyond_any_sum
  var sweep = descent.start_sweep(left, first_offset, last_offset) else return floor
  while descent.next_pointer(edit sweep) is some(pointer) {
    invariant descent.has_same_task(old descent) and descent.has_only_swept(old descent, left)
    invariant sweep.left == left and sweep.last_offset == last_offset and descent.can_resume(sweep)
    invariant descent.is_floor_between(floor, left, first_offset, sweep.next_offset)

    cost = descent.cost_of(left, pointer.offset)
    if sum + cost >= @ceiling { return min(floor, cost) }
    floor = min(floor, cost + @follow(edit descent, left, pointer.bit, sum + cost))
  }

  floor
}

// Counts the chains that go through the pointer at `bit` of the block.
fn Counter.follow(edit self, edit descent: Descent, left: Depth, bit: Bit, sum: Int) -> Int {
  proved require 1 <= left <= descent.depth
  claim descent.has_same_task(old descent)
  claim if succeeds { descent.has_frames_from(old descent, left) }
  claim every chain: Chain {
    if succeeds and (old descent).meets_at_bit(chain, left, bit) {
      result <= chain.sum_after(descent.depth - left + 1)
    }
  }

  descent.read_pointer(left, bit)
  next = left - 1
  if next == 0 {
    offset = descent.offset_to_value() else return beyond_any_sum
    if sum + offset < @ceiling { @add(1) }
    return offset
  }

  known = descent.known_floor(next)
  if sum + known >= @ceiling { return known }

  // As many chains go on from a place each time that it's reached with the same sum.
  recalled = @counts.recall(u8(next), descent.frames[next].bases, sum)
  if recalled > 0 {
    @add(recalled)
    return known
  }

  count_before = @count
  floor = @sweep(edit descent, next, sum, 0, u64(descent.max_offset))
  descent.record_floor(next, floor)
  @counts.record(u8(next), descent.frames[next].bases, sum, @count - count_before)
  floor
}
