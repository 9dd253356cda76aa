// Compares the snapshots. Given an address in each, a sweep finds the offsets from them at which
// every snapshot's trail has a slot. It tests up to 64 slots at a time, by an AND of the trails'
// bits.
import ./chains { Run }
import ./trails { Trail }

// Bit i of `bits` stands for the i-th slot of the block. `size` is in bytes, and for a gap between
// regions, it's that of the whole gap.
pub data Block { bits: u64, size: u64 }

// Returns the first offset from `bases` at which a pointer could be stored in every snapshot.
pub fn first_aligned_offset(runs: [Run], bases: [u64]) -> u64? {
  mask = u64(runs[0].snapshot.pointer_size.bytes - 1)
  if bases.any(base => (base ^ bases[0]) & mask != 0) { return none }
  (u64(0) -% bases[0]) & mask
}

// Returns the block that starts `offset` bytes after `bases`, in the trails' level for `depth`, or
// none if some snapshot has no memory from there on. If the block has any bits, `first_slots` is
// set to its first slot in each snapshot.
pub fn block_at(
  runs: [Run],
  trails: [Trail],
  depth: Int,
  bases: [u64],
  offset: u64,
  edit first_slots: [Int],
) -> Block? {
  claim if result is some(block) {
    every bit in 0..64 {
      if has_bit(block.bits, bit) { bit * runs[0].snapshot.pointer_size.bytes < block.size }
    }
  }

  shift = runs[0].snapshot.pointer_size.shift
  var bits = u64.max_value(), size = u64(64) << shift
  for i, run in runs {
    address = try bases[i].checked_add(offset)
    region = try run.snapshot.regions.get(run.snapshot.region_from(address))
    if address < region.start { return Block { bits: 0, size: region.start - address } }

    first_slots[i] = (region.position + Int(address - region.start)) >> shift
    size = min(size, region.end - address)
    bits &= trails[i].level(depth).window(first_slots[i])
    if bits == 0 { return Block { bits, size } }
  }

  // The bits past the end of a region belong to the next one, which is at other addresses.
  Block { bits: bits & (u64.max_value() >> (64 - Int(size >> shift))), size }
}
