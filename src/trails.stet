// The backward search in one snapshot. It spreads out from the marked address a pointer at a time,
// and keeps just the set of slots that it reached at each depth. So a depth takes one pass over the
// index at most, however many chains go through those slots.
import ./chains { Offset, Run }
import ./reverse_index { ReverseIndex }
import ./slot_sets { SlotSet }
import ./snapshots { Snapshot }

pub type Trail { index: ReverseIndex, max_offset: Offset, levels: List<SlotSet> = [] }

pub fn Trail.new(run: Run, max_offset: Offset) -> Trail {
  Trail { index: ReverseIndex(run.snapshot), max_offset }
}

// The slots from which a chain of exactly `depth` pointers leads to the marked address.
pub fn Trail.level(self, depth: Int) -> read SlotSet {
  require 1 <= depth <= @levels.size

  @levels[depth - 1]
}

// Adds the next level. `run` has to be the one that the trail was made for.
pub fn Trail.deepen(edit self, run: Run) {
  snapshot = run.snapshot
  var level = SlotSet(snapshot.slot_count())
  @each_range(run, (low, high) => @index.add_pointing_into(low, high, edit level))
  @levels.push(level)
}

// Visits the ranges of positions that a pointer of the next level can point into, which are those
// within an offset of the last level. Ranges that overlap are joined, so none is read twice.
fn Trail.each_range(self, run: Run, visit: fn(Int, Int)) {
  snapshot = run.snapshot
  last_level = @levels.last() else {
    marked = snapshot.position_of(run.marked) else panic("the marked address wasn't captured")
    visit(lowest_in_reach(snapshot, run.marked, @max_offset), marked)
    return
  }

  var low = 0, high = -1, region_number = 0
  last_level.each(slot => {
    position = slot << snapshot.pointer_size.shift
    while position >= snapshot.regions[region_number].end_position() { region_number += 1 }
    region = snapshot.regions[region_number]
    into_region = position - region.position
    lowest = if into_region >= @max_offset {
      position - @max_offset
    } else {
      lowest_in_reach(snapshot, region.start + u64(into_region), @max_offset)
    }

    if lowest > high + 1 {
      if low <= high { visit(low, high) }
      low = lowest
    }

    high = position
  })

  if low <= high { visit(low, high) }
}

// Returns the position of the first captured byte that's at most `max_offset` below `address`,
// which is itself captured.
fn lowest_in_reach(snapshot: Snapshot, address: u64, max_offset: Offset) -> Int {
  lowest = address - min(address, u64(max_offset))
  region = snapshot.regions[snapshot.region_from(lowest)]
  region.position + Int(max(lowest, region.start) - region.start)
}
