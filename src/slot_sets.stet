// A set of slots, with a bit for each.

pub type SlotSet { words: List<u64> }

pub spec fn SlotSet.has(self, slot: Int) -> Bool {
  0 <= slot and slot / 64 < @words.size and has_bit(@words[slot / 64], slot % 64)
}

// The spare word at the end lets `window` read two words at any slot.
pub fn SlotSet.new(slot_count: Size) -> SlotSet {
  claim every slot: Int { not result.has(slot) }

  SlotSet { words: List.filled(slot_count / 64 + 2, u64(0)) }
}

pub fn SlotSet.add(edit self, slot: Size) {
  claim every other: Int { @has(other) == (other == slot or (old self).has(other)) }

  @words[slot >> 6] |= u64(1) << (slot & 63)
}

pub fn SlotSet.is_empty(self) -> Bool {
  claim if result {
    every slot: Int { not @has(slot) }
  }

  @words.all(word => word == 0)
}

// Returns the 64 slots from `first` on, with `first` in the lowest bit.
pub fn SlotSet.window(self, first: Size) -> u64 {
  claim every bit in 0..64 { has_bit(result, bit) == @has(first + bit) }

  shift = first & 63
  (@words[first >> 6] >> shift) | (@words[(first >> 6) + 1] <<% 1 <<% (63 - shift))
}

// A place in a pass over a set: how many words it has read, and the bits left of the last of them.
pub data Cursor { words_read: Size = 0, rest: u64 = 0 }

// Whether the pass has yet to come to this slot.
pub spec fn SlotSet.is_ahead(self, cursor: Cursor, slot: Int) -> Bool {
  if slot >= cursor.words_read * 64 { return @has(slot) }
  has_bit(cursor.rest, slot - (cursor.words_read - 1) * 64)
}

// Returns the lowest slot that's ahead of the cursor, and moves past it.
pub inline fn SlotSet.next(self, edit cursor: Cursor) -> Int? {
  claim if result is some(found) { @is_ahead(old cursor, found) }
  claim every slot: Int {
    if @is_ahead(old cursor, slot) { result is some(found) and found <= slot }
  }

  claim every slot: Int {
    @is_ahead(cursor, slot) == (@is_ahead(old cursor, slot) and result != slot)
  }

  while cursor.rest == 0 {
    invariant every slot: Int { @is_ahead(cursor, slot) == @is_ahead(old cursor, slot) }

    cursor.rest = try @words.get(cursor.words_read)
    cursor.words_read += 1
  }

  bit = cursor.rest.trailing_zeros()
  cursor.rest &= cursor.rest - 1
  (cursor.words_read - 1) * 64 + bit
}
