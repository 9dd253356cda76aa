import ./chain_lists

fn folded(lines: [Str], pointer_size: PointerSize = :eight) -> List<Text> {
  listed = chain_lists.parse(lines.join("\n"))
  fold(listed, pointer_size).map(each => each.line())
}

test "copies from adjacent pointers fold into a range" {
  array = List.filled_by(33, i => Chain {
    module_name: "game",
    root: 0x40e0 + i * 8,
    offsets: [8, 0x40, 0x14],
  })

  expect fold(array, :eight).map(each => each.line()) == [`"game", 0x40e0..0x41e0, 0x8, 0x40, 0x14`]
  expect folded([`"a", 0x0, 0x4`, `"a", 0x4, 0x4`], :four) == [`"a", 0x0..0x4, 0x4`]
  expect folded([]) == []
}

test "a chain with another name or other offsets isn't a copy" {
  other = each(`"b", 0x8, 0x4, 0x8`, `"a", 0x8, 0x8, 0x4`, `"a", 0x8, 0x4, 0x8, 0x0`)
  expect folded([`"a", 0x0, 0x4, 0x8`, other]) == [`"a", 0x0, 0x4, 0x8`, other]
}

test "a fold stands where its first copy stood, whatever is between its copies" {
  expect folded([
    `"a", 0x0, 0x8, 0x4`,
    `"a", 0x8, 0x0, 0xc`,
    `"a", 0x8, 0x4, 0x8`,
    `"a", 0x8, 0x8, 0x4`,
    `"a", 0x10, 0x4, 0x8`,
  ]) == [`"a", 0x0..0x8, 0x8, 0x4`, `"a", 0x8, 0x0, 0xc`, `"a", 0x8..0x10, 0x4, 0x8`]
}

test "a range ends at a gap, and the next copy starts a line in its own place" {
  expect folded([
    `"a", 0x0, 0x4, 0x8`,
    `"a", 0x8, 0x4, 0x8`,
    `"a", 0x10, 0x8, 0x4`,
    `"a", 0x18, 0x4, 0x8`,
    `"a", 0x28, 0x4, 0x8`,
    `"a", 0x30, 0x4, 0x8`,
  ])
    == [
      `"a", 0x0..0x8, 0x4, 0x8`,
      `"a", 0x10, 0x8, 0x4`,
      `"a", 0x18, 0x4, 0x8`,
      `"a", 0x28..0x30, 0x4, 0x8`,
    ]
}

test "the pointer size says whether there's a gap" {
  copies = [`"a", 0x0, 0x4`, `"a", 0x8, 0x4`]
  expect folded(copies, :eight) == [`"a", 0x0..0x8, 0x4`]
  expect folded(copies, :four) == [`"a", 0x0, 0x4`, `"a", 0x8, 0x4`]
}
