import ./sketches { slots_in }

test "a SlotSet agrees with a list" (slots: List<u8>, first: u8) {
  var set = SlotSet(256)
  for slot in slots { set.add(slot) }
  visited = slots_in(set)

  expect visited == List.filled_by(256, slot => slot).filter(slot => slots.has(u8(slot)))
  expect set.is_empty() == slots.is_empty()
  for bit in 0..64 {
    expect ((set.window(first) >> bit) & 1 == 1) == visited.has(Int(first) + bit)
  }
}
