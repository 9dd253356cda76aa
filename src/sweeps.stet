// Compares the snapshots. Given an address in each, a sweep finds the offsets from them at which
// every snapshot's trail has a slot. It tests up to 64 slots at a time, by an AND of the trails'
// bits.
import ./chains { Run }
import ./trails { Trail }

pub type Bit = Int where 0 <= it < 64

// Bit i of `bits` stands for the i-th slot of the block. `size` is in bytes, and for a gap between
// regions, it's that of the whole gap.
pub data Block { bits: u64, size: u64 }

pub spec fn have_one_pointer_size(runs: [Run]) -> Bool {
  runs.size > 0 and every run in runs { run.snapshot.pointer_size == runs[0].snapshot.pointer_size }
}

// Whether a pointer could be stored `offset` bytes after each of `bases`.
pub spec fn are_aligned(runs: [Run], bases: [u64], offset: Int) -> Bool {
  runs.size > 0
    and every base in bases { (base + offset) % runs[0].snapshot.pointer_size.bytes == 0 }
}

// Whether every trail's level for `depth` has the slot that's `offset` bytes after its base.
pub spec fn is_on_all_trails(
  runs: [Run],
  trails: [Trail],
  depth: Int,
  bases: [u64],
  offset: Int,
) -> Bool {
  trails.size == runs.size and bases.size == runs.size and every i in 0..runs.size {
    runs[i].snapshot.is_slot(bases[i] + offset)
      and trails[i].has(depth, runs[i].snapshot.slot_at(bases[i] + offset))
  }
}

// Whether `bit` of a block stands for the slots that are `offset` bytes after `bases`.
pub spec fn is_bit_for(
  runs: [Run],
  bases: [u64],
  offset: Int,
  first_slots: [Size],
  bit: Int,
) -> Bool {
  first_slots.size == runs.size and bases.size == runs.size and every i in 0..runs.size {
    first_slots[i] + bit == runs[i].snapshot.slot_at(bases[i] + offset)
  }
}

// Returns the first offset from `bases`, of at least `least`, at which a pointer could be stored in
// every snapshot.
pub fn first_aligned_offset(runs: [Run], bases: [u64], least: u64) -> u64? {
  claim if result is some(first) { first >= least and are_aligned(runs, bases, first) }
  claim every offset: Size {
    if offset >= least and are_aligned(runs, bases, offset) {
      result is some(first) and first <= offset
    }
  }

  alignment = u64(runs[0].snapshot.pointer_size.bytes)
  mask = alignment - 1
  if bases.any(base => base & mask != bases[0] & mask) { return none }
  least + ((alignment - (((bases[0] & mask) + least) & mask)) & mask)
}

// Returns the block that starts `offset` bytes after `bases`, in the trails' level for `depth`, or
// none if some snapshot has no memory from there on. If the block has any bits, `first_slots` is
// set to its first slot in each snapshot.
pub fn block_at(
  runs: [Run],
  trails: [Trail],
  depth: Int,
  bases: [u64],
  offset: u64,
  edit first_slots: [Size],
) -> Block? {
  proved require have_one_pointer_size(runs) and are_aligned(runs, bases, offset)
  proved require first_slots.size == runs.size

  // One test here takes the place of three in the loop.
  require first_slots.size == runs.size and bases.size == runs.size and trails.size == runs.size
  spec pointer_size = runs[0].snapshot.pointer_size
  claim if result is some(block) {
    block.size % u64(pointer_size.bytes) == 0 and every bit in 0..64 {
      if has_bit(block.bits, bit) { bit << pointer_size.shift < block.size }
    }
  }

  // An offset that's on all the trails is in this block, or beyond it.
  claim every later: Size {
    if later >= offset and is_on_all_trails(runs, trails, depth, bases, later) {
      bit = (later - offset) >> pointer_size.shift
      result is some(block)
        and (later >= offset + block.size
          or (has_bit(block.bits, bit) and is_bit_for(runs, bases, later, first_slots, bit)))
    }
  }

  shift = runs[0].snapshot.pointer_size.shift
  var bits = u64.max_value(), size = u64(64) << shift
  for i, run in runs {
    invariant 0 < size <= 64 << shift and size % u64(pointer_size.bytes) == 0
    invariant every later: Size {
      if offset <= later < offset + size and is_on_all_trails(runs, trails, depth, bases, later) {
        has_bit(bits, (later - offset) >> shift) and every done in 0..i {
          first_slots[done] + ((later - offset) >> shift)
            == runs[done].snapshot.slot_at(bases[done] + later)
        }
      }
    }

    address = try bases[i].checked_add(offset)
    region = try run.snapshot.regions.get(run.snapshot.region_from(address))
    if address < region.start { return Block { bits: 0, size: region.start - address } }

    size = min(size, region.end - address)
    first_slots[i] = (region.position + Int(address - region.start)) >> shift
    bits &= trails[i].level(depth).window(first_slots[i])
    if bits == 0 { return Block { bits, size } }
  }

  // The bits past the end of a region belong to the next one, which is at other addresses.
  Block { bits: bits & (u64.max_value() >> (64 - Int(size >> shift))), size }
}

// Reads the word that `bit` of a block stands for, in each snapshot.
pub inline fn read_words(runs: [Run], first_slots: [Size], bit: Bit, edit words: [u64]) {
  require first_slots.size == runs.size and words.size == runs.size
  claim every i in 0..runs.size {
    slot = first_slots[i] + bit
    0 <= slot < runs[i].snapshot.slot_count() and words[i] == runs[i].snapshot.word(slot)
  }

  for i, run in runs { words[i] = run.snapshot.word(first_slots[i] + bit) }
}
