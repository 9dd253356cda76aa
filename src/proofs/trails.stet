// Why each level of a trail has every slot that a valid chain goes through.
part of trails

// Whether the level has every slot that the index lists as pointing to this position.
spec fn Trail.has_pointers_at(self, level: SlotSet, position: Int) -> Bool {
  every slot: Int {
    if @index.has(slot, position) { level.has(slot) }
  }
}

// The same, for every position that's within an offset below `address`.
spec fn Trail.has_pointers_to(self, level: SlotSet, snapshot: Snapshot, address: Int) -> Bool {
  every position in snapshot.bytes_below(address - @max_offset)..snapshot.bytes_below(address) + 1 {
    @has_pointers_at(level, position)
  }
}

proof fn next_level_is_whole(trail: Trail, run: Run, level: SlotSet) {
  spec snapshot = run.snapshot

  require trail.covers(run, trail.max_offset, trail.levels.size)
  require if trail.levels.last() is some(last) {
    every address: u64 {
      if snapshot.is_slot(address) and last.has(snapshot.slot_at(address)) {
        trail.has_pointers_to(level, snapshot, address)
      }
    }
  } else {
    trail.has_pointers_to(level, snapshot, run.marked)
  }

  claim is_whole_level(level, run, trail.max_offset, trail.levels.size + 1)

  prove every chain: Chain {
    if chain.walks_to(snapshot, run.marked)
        and chain.has_offsets_up_to(trail.max_offset)
        and trail.levels.size < chain.offsets.size {
      level.has(
        snapshot.slot_at(chain.address_after(snapshot, chain.offsets.size - trail.levels.size - 1))
      )
    }
  } by {
    spec count = chain.offsets.size - trail.levels.size

    pointer_is_in_level(trail, snapshot, level, chain, count - 1)
  }
}

// If the level has the pointers to where a chain goes next, it has the chain's own.
proof fn pointer_is_in_level(
  trail: Trail,
  snapshot: Snapshot,
  level: SlotSet,
  chain: Chain,
  count: Int,
) {
  require trail.index.covers(snapshot)
  require 0 <= count < chain.offsets.size and chain.goes_on(snapshot, count)
  require chain.has_offsets_up_to(trail.max_offset)
  require trail.has_pointers_to(level, snapshot, chain.address_after(snapshot, count + 1))
  claim level.has(snapshot.slot_at(chain.address_after(snapshot, count)))

  address = chain.address_after(snapshot, count)
  pointer = chain.base_after(snapshot, count + 1)
  target = chain.address_after(snapshot, count + 1)

  // The pointer is within an offset below the target, by position as well as by address.
  snapshots.positions_ascend(snapshot, target - trail.max_offset, pointer)
  snapshots.positions_ascend(snapshot, pointer, target)
  prove snapshot.target_of(snapshot.slot_at(address)) is some(position)
    and position == snapshot.bytes_below(pointer)
}

// A later target's range of positions never starts below this one's.
proof fn reach_ascends(snapshot: Snapshot, target: Int, max_offset: Int) {
  claim every address: u64 {
    if snapshot.bytes_below(target) < snapshot.bytes_below(address) {
      snapshot.bytes_below(target - max_offset) <= snapshot.bytes_below(address - max_offset)
    }
  }
}
