// Every possible pointer in a snapshot, sorted by the position that it points to.
//
// The index has a bucket for each megabyte of memory that's pointed to. That keeps each sort inside
// a core's cache, and lets a pointer fit in one word: the rest of the position, and then its slot.
import parallel
import sorted/numbers
import ./snapshots { Snapshot }

const bucket_bits = 20
const bucket_size = 1 << bucket_bits
const slot_bits = 64 - bucket_bits
const slot_mask = (u64(1) << slot_bits) - 1

// The memory is scanned in this many parts, side by side.
const part_count = 16

type Bucket = List<u64>

pub type ReverseIndex { buckets: List<Bucket> }

pub fn ReverseIndex.new(snapshot: Snapshot) -> ReverseIndex {
  require snapshot.slot_count() <= 1 << slot_bits  // More would take over 64 TB of memory.

  slot_count = snapshot.slot_count()
  bucket_count = snapshot.memory().size.ceil_div(bucket_size)
  parts = parallel.filled_by(part_count, part => {
    scan(snapshot, slot_count * part / part_count, slot_count * (part + 1) / part_count)
  })

  buckets = parallel.filled_by(bucket_count, number => {
    var bucket = Bucket()
    bucket.reserve(parts.sum(part => part[number].size))
    for part in parts { bucket.extend(part[number]) }
    numbers.sort_u64s(edit bucket)
    bucket
  })

  ReverseIndex { buckets }
}

// Finds the pointers in the slots `first..end`, and deals them into buckets.
fn scan(snapshot: Snapshot, first: Int, end: Int) -> List<Bucket> {
  var buckets = List.filled(snapshot.memory().size.ceil_div(bucket_size), Bucket())
  if first == end { return buckets }

  // Most words are small numbers, text or floats, which one comparison rules out.
  regions = snapshot.regions
  lowest = max(regions[0].start, 1)
  span = regions[regions.size - 1].end - lowest
  for slot in first..end {
    value = snapshot.word(slot)
    if value -% lowest >= span { continue }
    position = snapshot.position_of(value) else continue
    buckets[position >> bucket_bits].push(key_of(position) | u64(slot))
  }

  buckets
}

fn key_of(position: Int) -> u64 { u64(position & (bucket_size - 1)) << slot_bits }

// Calls `visit` with the slot of each pointer to a position from `low` to `high`, inclusive.
pub fn ReverseIndex.each_pointing_into(self, low: Int, high: Int, visit: fn(Int)) {
  first_bucket = low >> bucket_bits
  last_bucket = high >> bucket_bits
  for number in first_bucket..=last_bucket {
    bucket = @buckets[number]
    least = if number == first_bucket { key_of(low) } else { 0 }
    greatest = if number == last_bucket { key_of(high) | slot_mask } else { u64.max_value() }
    for entry in bucket[bucket.partition_point(each => each < least)..] {
      if entry > greatest { break }
      visit(Int(entry & slot_mask))
    }
  }
}
