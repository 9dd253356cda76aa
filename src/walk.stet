// The walk down the trails, which finds the best chains of one depth.
part of search

// A depth-first walk over the chains of one depth. It meets them in the order that breaks ties.
type Walk {
  descent: Descent,
  shortlist: Shortlist,
  patience: Int,  // it stops when it has dropped this many more chains
  module_name: Text = "",
  path: List<Int> = [],  // the root and the offsets that have been taken so far
}

type OutOfPatience {}

fn Walk.count_drop(edit self) {
  @patience -= 1
  if @patience <= 0 { fail OutOfPatience {} }
}

// Why a walk stopped.
type Stop = finished | out_of_steps | out_of_patience

fn Walk.try_all(edit self, globals: [Globals]) -> Stop {
  proved require @can_start(globals)
  claim @shortlist.room == old @shortlist.room
  claim every listed: Chain {
    if @shortlist.has(listed) { (old self).descent.fits(listed) }
  }

  claim if result == :finished { @has_searched(globals) }

  for done, each in globals {
    // No chain that starts in an earlier module has been missed.
    invariant @has_searched(globals[..done])

    @start_from(each) catch failure {
      return match failure {
        OutOfSteps(_) => :out_of_steps
        OutOfPatience(_) => :out_of_patience
      }
    }
  }

  :finished
}

fn Walk.start_from(edit self, globals: Globals) {
  proved require @descent.depth >= 1
    and @path.is_empty()
    and globals.bases.size == @descent.runs.size
  proved require every listed: Chain {
    if @shortlist.has(listed) { @descent.fits(listed) and listed.module_name < globals.name }
  }

  claim @shortlist.room == old @shortlist.room and every listed: Chain {
    if @shortlist.has(listed) {
      (old self).descent.fits(listed) and listed.module_name <= globals.name
    }
  }

  claim if succeeds {
    @path.is_empty() and @has_lost_nothing(old self) and @has_searched_spans(globals, globals.spans)
  }

  @module_name = globals.name
  @descent.start_at(globals)
  for done, span in globals.spans {
    invariant @path.is_empty()
      and @module_name == globals.name
      and @descent.frames[@descent.depth].bases == globals.bases

    // The spans ascend, so the walk still meets the roots in the order that breaks ties.
    invariant @has_taken(0)
      and @has_only_passed(if done == 0 { 0 } else { globals.spans[done - 1].end })
    invariant @has_searched_spans(globals, globals.spans[..done])

    _ = @sweep(@descent.depth, 0, u64(span.start), u64(span.end - 1))
  }
}

// Tries each offset from `first_offset` to `last_offset` that leads to a pointer on all the trails.
// `sum` is that of the offsets so far. This and the methods below return the floor of the place.
fn Walk.sweep(edit self, left: Depth, sum: Int, first_offset: u64, last_offset: u64) -> Int {
  proved require left >= 1 and @has_taken(@descent.depth - left) and @has_only_passed(first_offset)
  proved require first_offset <= last_offset < 1 << 56
  proved require left == @descent.depth
    or (first_offset == 0 and last_offset == @descent.max_offset)
  claim @has_only_added_below(old self)
  claim if succeeds {
    @path == old @path and @descent.has_only_swept(old @descent, left)
  }

  claim if succeeds {
    @has_lost_nothing(old self)
      and @has_only_passed(last_offset + 1)
      and @has_swept(first_offset, last_offset + 1, left, sum, result)
  }

  var floor = beyond_any_sum
  var sweep = @descent.start_sweep(left, first_offset, last_offset) else return floor
  while @descent.next_pointer(edit sweep) is some(pointer) {
    invariant @path == old @path and @descent.has_only_swept(old @descent, left)
    invariant sweep.left == left and sweep.last_offset == last_offset and @descent.can_resume(sweep)

    // Each chain that it has listed has a smaller offset here, and it has dealt with all of those.
    invariant @has_only_added_below(old self) and @has_only_passed(sweep.next_offset)
    invariant first_offset <= sweep.next_offset <= last_offset + 1
    invariant @has_lost_nothing(old self)
      and @has_swept(first_offset, sweep.next_offset, left, sum, floor)

    cost = @descent.cost_of(left, pointer.offset)
    proof pruning_is_safe(self, pointer.offset, @shortlist.cutoff())
    if sum + cost >= @shortlist.cutoff() { return min(floor, cost) }
    @path.push(pointer.offset)
    floor = min(floor, cost + @follow(left, pointer.bit, sum + cost))
    _ = @path.pop()
  }

  floor
}

// Follows the pointer that's at `bit` of the block, in every run.
fn Walk.follow(edit self, left: Depth, bit: Bit, sum: Int) -> Int {
  proved require 1 <= left <= @descent.depth and @is_ready(@descent.depth - left + 1)
  claim @has_only_added_below(old self)
  claim if succeeds {
    @has_returned_to(old self, left) and @has_lost_nothing(old self)
  }

  claim every chain: Chain {
    if succeeds and (old self).descent.meets_at_bit(chain, left, bit) {
      @has_settled(chain, left - 1, sum, result)
    }
  }

  @descent.read_pointer(left, bit)
  next = left - 1
  if next == 0 { return @finish(sum) }

  // The trails' first level is so sparse that it's quicker to sweep than to ask for a floor.
  if next == 1 { return @sweep(next, sum, 0, u64(@descent.max_offset)) }

  known = @descent.known_floor(next)
  proof pruning_is_safe(self, 0, @shortlist.cutoff())
  if sum + known >= @shortlist.cutoff() { return known }
  floor = @sweep(next, sum, 0, u64(@descent.max_offset))
  @descent.record_floor(next, floor)
  floor
}

// Lists the chain if the last pointer is the same offset below the value in every run.
fn Walk.finish(edit self, sum: Int) -> Int {
  proved require @descent.depth >= 1 and @is_ready(@descent.depth)
  claim @has_only_added_below(old self)
    and @has_returned_to(old self, 0)
    and @has_lost_nothing(old self)
  claim every chain: Chain {
    if succeeds and @descent.meets(chain, 0, @descent.frames[0].bases) {
      @has_settled(chain, 0, sum, result)
    }
  }

  offset = @descent.offset_to_value() else return beyond_any_sum
  proof pruning_is_safe(self, 0, @shortlist.cutoff())
  if sum + offset < @shortlist.cutoff() {
    if @shortlist.is_full() { @count_drop() }
    offsets = List.filled_by(@descent.depth, i => Offset(@path.get(i + 1) else offset))
    found = Chain { module_name: @module_name, root: @path[0], offsets }

    // No other valid chain is below this path.
    prove every chain: Chain {
      if @descent.meets(chain, 0, @descent.frames[0].bases)
          and is_below(chain, @module_name, @path) {
        chain == found
      }
    }

    @shortlist.add(found)
  }

  offset
}
