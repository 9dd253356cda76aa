// A set of slots, with a bit for each.

pub type SlotSet { words: List<u64> }

pub spec fn SlotSet.has(self, slot: Int) -> Bool {
  0 <= slot and slot / 64 < @words.size and has_bit(@words[slot / 64], slot % 64)
}

// The spare word at the end lets `window` read two words at any slot.
pub fn SlotSet.new(slot_count: Size) -> SlotSet {
  claim every slot: Int { not result.has(slot) }

  SlotSet { words: List.filled(slot_count / 64 + 2, u64(0)) }
}

pub fn SlotSet.add(edit self, slot: Size) {
  claim every other: Int { @has(other) == (other == slot or (old self).has(other)) }

  @words[slot >> 6] |= u64(1) << (slot & 63)
}

pub fn SlotSet.is_empty(self) -> Bool {
  claim if result {
    every slot: Int { not @has(slot) }
  }

  @words.all(word => word == 0)
}

// Returns the 64 slots from `first` on, with `first` in the lowest bit.
pub fn SlotSet.window(self, first: Size) -> u64 {
  claim every bit in 0..64 { has_bit(result, bit) == @has(first + bit) }

  shift = first & 63
  (@words[first >> 6] >> shift) | (@words[(first >> 6) + 1] <<% 1 <<% (63 - shift))
}

// Returns the lowest slot of the set that isn't below `first`.
pub fn SlotSet.first_from(self, first: Size) -> Int? {
  claim if result is some(slot) { first <= slot and @has(slot) }
  claim every slot: Int {
    if first <= slot and @has(slot) { result is some(found) and found <= slot }
  }

  var number = first >> 6
  var word = (try @words.get(number)) & (u64.max_value() <<% (first & 63))
  while word == 0 {
    invariant first / 64 <= number < @words.size
    invariant every slot in first..number * 64 { not @has(slot) }
    invariant every bit in 0..64 {
      has_bit(word, bit) == (number * 64 + bit >= first and has_bit(@words[number], bit))
    }

    number += 1
    word = try @words.get(number)
  }

  number * 64 + word.trailing_zeros()
}
