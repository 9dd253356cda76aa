// How addresses, positions and slots are related. The proof of the search is in these terms.
part of snapshots

pub spec fn Snapshot.captures(self, address: Int) -> Bool {
  any region in @regions { region.start <= address < region.end }
}

// The number of captured bytes below an address. If it's captured itself, that's its position.
pub spec fn Snapshot.bytes_below(self, address: Int) -> Int {
  opaque

  claim 0 <= result <= @memory().size
  claim every region in @regions {
    if region.start <= address < region.end { result == region.position + address - region.start }
  }

  region = @regions.first_where(each => address < each.end) else return @memory().size
  region.position + max(address - region.start, 0)
}

pub spec fn Snapshot.slot_at(self, address: Int) -> Int {
  match @pointer_size {
    :four => @bytes_below(address) / 4
    :eight => @bytes_below(address) / 8
  }
}

// Whether a slot starts at this address.
pub spec fn Snapshot.is_slot(self, address: Int) -> Bool {
  @captures(address) and address % @pointer_size.bytes == 0
}

// What's in the slot at this address.
pub spec fn Snapshot.word_at(self, address: Int) -> u64 {
  if 0 <= @slot_at(address) < @slot_count() { @word(@slot_at(address)) } else { 0 }
}

pub proof fn positions_ascend(snapshot: Snapshot, low: Int, high: Int) {
  require low <= high
  claim snapshot.bytes_below(low) <= snapshot.bytes_below(high)
  claim if low < high and snapshot.captures(low) {
    snapshot.bytes_below(low) < snapshot.bytes_below(high)
  }
}

pub proof fn pointer_is_word(snapshot: Snapshot, address: u64, value: Int) {
  require snapshot.holds_pointer(address, value)
  claim snapshot.is_slot(address) and snapshot.word_at(address) == value
  claim value != 0 and snapshot.captures(value)
}

pub proof fn word_is_pointer(snapshot: Snapshot, address: u64) {
  require snapshot.is_slot(address)
  require snapshot.word_at(address) != 0 and snapshot.captures(snapshot.word_at(address))
  claim snapshot.holds_pointer(address, snapshot.word_at(address))
}
