// Every possible pointer in a snapshot, sorted by the position that it points to.
//
// The index has a bucket for each megabyte of memory that's pointed to. That keeps each sort inside
// a core's cache, and lets a pointer fit in one word: the rest of the position, and then its slot.
import parallel
import sorted/numbers
import ./slot_sets { SlotSet }
import ./snapshots { Snapshot }

const bucket_bits = 20
const bucket_size = 1 << bucket_bits
const slot_bits = 64 - bucket_bits
const slot_mask = (u64(1) << slot_bits) - 1

// The memory is scanned in this many parts, side by side.
const part_count = 16

type Bucket = List<u64>

pub type ReverseIndex { buckets: List<Bucket> }
  claim every bucket in @buckets { is_ascending(bucket) }

spec fn is_ascending(bucket: [u64]) -> Bool {
  every j in 0..bucket.size {
    every i in 0..j { bucket[i] <= bucket[j] }
  }
}

// Whether the buckets have an entry that says that `slot` points to `position`.
spec fn has_entry(buckets: [Bucket], slot: Int, position: Int) -> Bool {
  0 <= slot <= slot_mask
    and 0 <= position
    and position / bucket_size < buckets.size
    and any entry in buckets[position / bucket_size] {
      entry == position % bucket_size * (1 << slot_bits) + slot
    }
}

pub spec fn ReverseIndex.has(self, slot: Int, position: Int) -> Bool {
  has_entry(@buckets, slot, position)
}

// Whether none of the snapshot's pointers is missing.
pub spec fn ReverseIndex.covers(self, snapshot: Snapshot) -> Bool {
  every slot in 0..snapshot.slot_count() {
    if snapshot.target_of(slot) is some(position) { @has(slot, position) }
  }
}

pub fn ReverseIndex.new(snapshot: Snapshot) -> ReverseIndex {
  require snapshot.slot_count() <= 1 << slot_bits  // More would take over 64 TB of memory.
  claim result.covers(snapshot)

  slot_count = snapshot.slot_count()
  bucket_count = snapshot.memory().size.ceil_div(bucket_size)
  parts = parallel.filled_by(part_count, part => {
    scan(snapshot, part_start(slot_count, part), part_start(slot_count, part + 1))
  })

  buckets = parallel.filled_by(bucket_count, number => merge(parts, number))
  prove every part in 0..part_count {
    every slot in part_start(slot_count, part)..part_start(slot_count, part + 1) {
      if snapshot.target_of(slot) is some(position) { has_entry(buckets, slot, position) }
    }
  }

  // The parts leave no slot out.
  prove every slot in 0..slot_count {
    any part in 0..part_count {
      part_start(slot_count, part) <= slot < part_start(slot_count, part + 1)
    }
  }

  ReverseIndex { buckets }
}

fn part_start(slot_count: Size, part: Int) -> Int { slot_count * part / part_count }

// Finds the pointers in the slots `first..end`, and deals them into buckets.
fn scan(snapshot: Snapshot, first: Int, end: Int) -> List<Bucket> {
  proved require 0 <= first <= end <= snapshot.slot_count() <= 1 << slot_bits
  claim result.size == snapshot.memory().size.ceil_div(bucket_size)
  claim every slot in first..end {
    if snapshot.target_of(slot) is some(position) { has_entry(result, slot, position) }
  }

  var buckets = List.filled(snapshot.memory().size.ceil_div(bucket_size), Bucket())
  if first == end { return buckets }

  // Most words are small numbers, text or floats, which one comparison rules out.
  regions = snapshot.regions
  lowest = max(regions[0].start, 1)
  span = regions[regions.size - 1].end - lowest
  for slot in first..end {
    invariant every done in first..slot {
      if snapshot.target_of(done) is some(position) { has_entry(buckets, done, position) }
    }

    value = snapshot.word(slot)
    if value -% lowest >= span { continue }
    position = snapshot.position_of(value) else continue
    buckets[position >> bucket_bits].push(key_of(position) | u64(slot))
  }

  buckets
}

// Joins what the parts found for one bucket, and sorts it.
fn merge(parts: [List<Bucket>], number: Size) -> Bucket {
  claim is_ascending(result)
  claim every part in parts {
    number < part.size and every entry in part[number] { result.has(entry) }
  }

  var bucket = Bucket()
  bucket.reserve(parts.sum(part => part[number].size))
  for part in parts { bucket.extend(part[number]) }
  numbers.sort_u64s(edit bucket)
  bucket
}

fn key_of(position: Int) -> u64 { u64(position & (bucket_size - 1)) << slot_bits }

// Adds the slot of each pointer to a position from `low` to `high`, inclusive.
pub fn ReverseIndex.add_pointing_into(self, low: Size, high: Size, edit slots: SlotSet) {
  claim every slot: Int {
    if (old slots).has(slot) { slots.has(slot) }
  }

  claim every slot: Int {
    every position in low..high + 1 {
      if @has(slot, position) { slots.has(slot) }
    }
  }

  first_bucket = low >> bucket_bits
  last_bucket = high >> bucket_bits
  for number in first_bucket..last_bucket + 1 {
    invariant every slot: Int {
      every position in low..min(high + 1, number * bucket_size) {
        if @has(slot, position) { slots.has(slot) }
      }
    }

    least = if number == first_bucket { key_of(low) } else { 0 }
    greatest = if number == last_bucket { key_of(high) | slot_mask } else { u64.max_value() }
    add_between(@buckets[number], least, greatest, edit slots)
  }
}

// Adds the slots of the entries from `least` to `greatest`, inclusive.
inline fn add_between(bucket: [u64], least: u64, greatest: u64, edit slots: SlotSet) {
  proved require is_ascending(bucket)
  claim every slot: Int {
    if (old slots).has(slot) { slots.has(slot) }
  }

  claim every entry in bucket {
    if least <= entry <= greatest { slots.has(entry % (1 << slot_bits)) }
  }

  for at in bucket.partition_point(entry => entry < least)..bucket.size {
    if bucket[at] > greatest { break }
    slots.add(Int(bucket[at] & slot_mask))
  }
}
