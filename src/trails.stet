// The backward search in one snapshot. It spreads out from the marked address a pointer at a time,
// and keeps just the set of slots that it reached at each depth. So a depth takes one pass over the
// index at most, however many chains go through those slots.
import ./chains { Chain, Offset, Run }
import ./reverse_index { ReverseIndex }
import ./slot_sets { Cursor, SlotSet }
import ./snapshots { Snapshot }

part proofs/trails

pub type Trail { index: ReverseIndex, max_offset: Offset, levels: List<SlotSet> = [] }

// Whether the trail has `depth` levels, and none lacks a slot that a valid chain goes through.
pub spec fn Trail.covers(self, run: Run, max_offset: Int, depth: Int) -> Bool {
  @index.covers(run.snapshot)
    and @max_offset == max_offset
    and @levels.size == depth
    and every left in 1..depth + 1 { is_whole_level(@levels[left - 1], run, max_offset, left) }
}

// Whether the set has the slot of each valid chain that has `left` pointers to go.
pub spec fn is_whole_level(level: SlotSet, run: Run, max_offset: Int, left: Int) -> Bool {
  every chain: Chain {
    if chain.walks_to(run.snapshot, run.marked)
        and chain.has_offsets_up_to(max_offset)
        and left <= chain.offsets.size {
      level.has(run.snapshot.slot_at(chain.address_after(run.snapshot, chain.offsets.size - left)))
    }
  }
}

pub spec fn Trail.has(self, depth: Int, slot: Int) -> Bool {
  1 <= depth <= @levels.size and @levels[depth - 1].has(slot)
}

pub fn Trail.new(run: Run, max_offset: Offset) -> Trail {
  claim result.covers(run, max_offset, 0)

  Trail { index: ReverseIndex(run.snapshot), max_offset }
}

// The slots from which a chain of exactly `depth` pointers leads to the marked address.
pub fn Trail.level(self, depth: Int) -> read SlotSet {
  require 1 <= depth <= @levels.size

  @levels[depth - 1]
}

// Adds the next level. `run` has to be the one that the trail was made for.
pub fn Trail.deepen(edit self, run: Run) {
  claim if (old self).covers(run, old @max_offset, old @levels.size) {
    @covers(run, old @max_offset, old @levels.size + 1)
  }

  level = if @levels.last() is some(last) {
    @pointers_to_level(run.snapshot, last)
  } else {
    @pointers_to_value(run)
  }

  prove if @covers(run, @max_offset, @levels.size) {
    is_whole_level(level, run, @max_offset, @levels.size + 1)
  } by {
    next_level_is_whole(self, run, level)
  }

  @levels.push(level)
}

// Returns the slots that point at most an offset below the marked address.
fn Trail.pointers_to_value(self, run: Run) -> SlotSet {
  claim @has_pointers_to(result, run.snapshot, run.marked)

  snapshot = run.snapshot
  var level = SlotSet(snapshot.slot_count())
  marked = snapshot.position_of(run.marked) else panic("the marked address wasn't captured")
  @index.add_pointing_into(lowest_in_reach(snapshot, run.marked, @max_offset), marked, edit level)
  level
}

// Returns the slots that point at most an offset below one of `targets`. Those ranges of positions
// are joined where they overlap, so none is read twice.
fn Trail.pointers_to_level(self, snapshot: Snapshot, targets: SlotSet) -> SlotSet {
  claim every address: u64 {
    if snapshot.is_slot(address) and targets.has(snapshot.slot_at(address)) {
      @has_pointers_to(result, snapshot, address)
    }
  }

  var level = SlotSet(snapshot.slot_count())
  var low = 0, high = -1, region_number = 0, cursor = Cursor {}
  spec var next = 0
  while targets.next(edit cursor) is some(slot) {
    invariant every each: Int {
      targets.is_ahead(cursor, each) == (targets.has(each) and each >= next)
    }

    invariant 0 <= low
      and 0 <= next
      and 0 <= region_number
      and -1 <= high < next << snapshot.pointer_size.shift

    // The region never gets ahead of the slots.
    invariant region_number == 0
      or (snapshot.regions.get(region_number) is some(region) and region.position <= high)

    // What each target so far needs is in the level already, or else in the range that's waiting.
    invariant every address: u64 {
      if snapshot.is_slot(address)
          and targets.has(snapshot.slot_at(address))
          and snapshot.slot_at(address) < next {
        every position in snapshot.bytes_below(address - @max_offset)
            ..snapshot.bytes_below(address) + 1 {
          low <= position <= high or @has_pointers_at(level, position)
        }
      }
    }

    // No later target needs a position below that range.
    invariant every address: u64 {
      if snapshot.bytes_below(address) > high { low <= snapshot.bytes_below(address - @max_offset) }
    }

    position = slot << snapshot.pointer_size.shift
    while position >= snapshot.regions[region_number].end_position() { region_number += 1 }

    region = snapshot.regions[region_number]
    into_region = position - region.position
    lowest = if into_region >= @max_offset {
      position - @max_offset
    } else {
      lowest_in_reach(snapshot, region.start + u64(into_region), @max_offset)
    }

    // Both ways give the position of the first captured byte that's in reach.
    prove lowest == snapshot.bytes_below(region.start + into_region - @max_offset)
    prove every address: u64 {
      if snapshot.is_slot(address) and snapshot.slot_at(address) == slot {
        address == region.start + into_region and snapshot.bytes_below(address) == position
      }
    }

    proof reach_ascends(snapshot, region.start + into_region, @max_offset)
    if lowest > high + 1 {
      if low <= high { @index.add_pointing_into(low, high, edit level) }
      low = lowest
    }

    high = position
    spec next = slot + 1
  }

  if low <= high { @index.add_pointing_into(low, high, edit level) }
  level
}

// Returns the position of the first captured byte that's at most `max_offset` below `address`,
// which is itself captured.
fn lowest_in_reach(snapshot: Snapshot, address: u64, max_offset: Offset) -> Size {
  claim result == snapshot.bytes_below(address - max_offset)

  lowest = address - min(address, u64(max_offset))
  region = snapshot.regions[snapshot.region_from(lowest)]
  region.position + Int(max(lowest, region.start) - region.start)
}
