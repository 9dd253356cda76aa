// A set of slots, with a bit for each.

pub type SlotSet { words: List<u64> }

// The spare word at the end lets `window` read two words at any slot.
pub fn SlotSet.new(slot_count: Size) -> SlotSet {
  SlotSet { words: List.filled(slot_count / 64 + 2, u64(0)) }
}

pub fn SlotSet.add(edit self, slot: Size) { @words[slot >> 6] |= u64(1) << (slot & 63) }

pub fn SlotSet.is_empty(self) -> Bool { @words.all(word => word == 0) }

// Returns the 64 slots from `first` on, with `first` in the lowest bit.
pub fn SlotSet.window(self, first: Size) -> u64 {
  shift = first & 63
  (@words[first >> 6] >> shift) | (@words[(first >> 6) + 1] <<% 1 <<% (63 - shift))
}

// Visits the slots in ascending order.
pub fn SlotSet.each(self, visit: fn(Int)) {
  for number, word in @words {
    var rest = word
    while rest != 0 {
      visit(number * 64 + rest.trailing_zeros())
      rest &= rest - 1
    }
  }
}

test "a SlotSet agrees with a list" (slots: List<u8>, first: u8) {
  var set = SlotSet(256), visited = List<Int>()
  for slot in slots { set.add(slot) }
  set.each(slot => visited.push(slot))

  expect visited == List.filled_by(256, slot => slot).filter(slot => slots.has(u8(slot)))
  expect set.is_empty() == slots.is_empty()
  for bit in 0..64 {
    expect ((set.window(first) >> bit) & 1 == 1) == visited.has(Int(first) + bit)
  }
}
