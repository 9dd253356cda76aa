fn lines_in(list: [u8]) -> List<Text> { parse(list).map(chain => chain.line()) }

fn with_offsets(count: Size) -> Text { `"game", 0x0` + ", 0x4".repeat(count) }

test "a name may hold commas, hashes and spaces, and needn't be ASCII" {
  name = each("a, #b", "#", ", 0x4", " game ", "ゲーム.exe")
  expect parse("\"{name}\", 0x8, 0xc") == [Chain { module_name: name, root: 8, offsets: [0xc] }]
}

test "blanks, comments and a carriage return that ends a line are ignored" {
  ending = each("", "\n", "\r", "\r\n", " \t\r\n\n")
  expect lines_in("# one\r\n\r\n \t\n\t# \"a\", 0x0\n \t\"b\" \t,0x08\t , \t0xC{ending}")
    == [`"b", 0x8, 0xc`]
  expect parse(ending) == []
  expect parse(['#', 0xff, 0, '\r', '"']) == []
}

test "one byte-order mark at the very start is ignored" {
  mark: [u8] = [0xef, 0xbb, 0xbf]
  list = each("", "\r\n", "# one", `"a", 0x0`, " \"a\", 0x8\r\n\"a\", 0x0\r\n")
  expect parse(concat([mark, list])) == parse(list)
  expect parse(concat([mark, "\nworse"])) fails BadLine { number: 2, problem: :not_a_chain }
}

test "any other byte-order mark is a stray character" {
  (start, number) = each(("\u{feff}", 1), (" ", 1), ("\n", 2), ("\u{feff}\n", 2))
  expect parse("{start}\u{feff}\"a\", 0x0") fails BadLine { number, problem: :not_a_chain }
  expect parse(concat([[0xef, 0xbb], `"a", 0x0`])) fails BadLine { number: 1, .. }
  expect parse("# \u{feff}") == []
}

fn refusal_of(list: [u8]) -> (Int, Text)? {
  _ = parse(list) catch bad { return (bad.number, bad.problem.message) }
  none
}

test "a list that begins as UTF-16 does is refused for that, whatever follows" (rest: List<u8>) {
  mark: [u8; 2] = each([0xff, 0xfe], [0xfe, 0xff])
  expect refusal_of(concat([mark, rest])) == (1, "it's in UTF-16. Save it as UTF-8")
  (start, number) = each(("\u{feff}", 1), (" ", 1), ("\n", 2))
  expect parse(concat([start, mark, rest])) fails BadLine { number, problem: :not_a_chain }
}

test "the limits on the numbers are inclusive" {
  expect parse(`"a", 0xffffffffffff, 0x000000000000000000ffffffff`)
    == [Chain { module_name: "a", root: 0xffff_ffff_ffff, offsets: [0xffff_ffff] }]
  expect lines_in(with_offsets(255)) == [with_offsets(255)]
}

test "any other line is refused, and every line counts toward its number" {
  (line, problem) = each(
    (each(`a, 0x0`, `"a, 0x0`, `x"a", 0x0`, `"a"`, `"a" 0x0`, `"a"b", 0x0`), Problem.not_a_chain),
    (each("\u{feff}\"a\", 0x0", "\r\r", "\r# a", "\u{b}", "\"a\"\u{a0}, 0x0"), :not_a_chain),
    (each(`"", 0x0`, `"a\b", 0x0`, "\"a\tb\", 0x0", "\"a\u{202e}\", 0x0"), :bad_name),
    (`"a",` + each("", "10", "0X1", "0x", "-0x1", "0x1 0", "0x0 # b", "0x0\r "), Problem.bad_root),
    (`"a", ` + each("0x1000000000000", "0x10000000000000000", ", 0x0"), Problem.bad_root),
    (
      `"a", 0x0,` + each("", "4", "0x100000000", "0x4,", ",0x4", "0x4\r\r", "0x4;"),
      Problem.bad_offset,
    ),
    (with_offsets(256), Problem.too_many_offsets),
  )

  expect parse("\"a\", 0x0\n\n# next\r\n{line}\nworse") fails BadLine { number: 4, problem }
}

test "a name has to be UTF-8" {
  expect parse(concat([`"a`, [0xff], `", 0x0`])) fails BadLine { number: 1, problem: :not_a_chain }
}

test "chains come out once each, in the order of `find`" {
  ordered: List<Text> = [
    `"z", 0x100`,
    `"z", 0x0, 0x1`,
    `"Z", 0x8, 0x2`,
    `"a", 0x9, 0x2`,
    `"a", 0x10, 0x2`,
    `"a b", 0x0, 0x2`,
    `"é", 0x0, 0x2`,
    `"a", 0x0, 0x10`,
    `"a", 0x0, 0x0, 0x0`,
    `"a", 0x0, 0x2, 0x10`,
    `"a", 0x0, 0x10, 0x2`,
  ]

  respelled = ordered.map(line => line.replace(", 0x", ",0x0"))
  expect lines_in((ordered.reversed() + respelled).join("\n")) == ordered
}

type Root = Int where 0 <= it <= 0xffff_ffff_ffff

test "a chain is read back as it was printed" (name: Text, root: Root, offsets: List<Offset>) {
  chain = Chain { module_name: name, root, offsets }
  if snapshot_files.is_valid_name(name) and offsets.size <= 255 {
    expect parse(chain.line()) == [chain]
  }
}
