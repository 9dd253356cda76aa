import random
import ./sketches { Area, Sketch }

fn file_of(header: Str, memory_size: Size) -> List<u8> {
  concat([header, List.filled_by(memory_size, i => u8.wrap(i))])
}

fn with_regions(lines: Str, memory_size: Size) -> List<u8> {
  file_of("snapshot 1\npointer-size 8\n{lines}\n\n", memory_size)
}

fn two_regions() -> List<u8> {
  with_regions("region 0x1000 0x10 My Game.exe\nregion 0xffff800000000000 0x8", 24)
}

// The line is the fourth.
fn with_second_region(line: Str) -> List<u8> { with_regions("region 0x100 0x10 game\n{line}", 24) }

// The line is the fourth, and the regions called "game" are on the sixth and the seventh.
fn with_second_module(line: [u8]) -> List<u8> {
  regions = "region 0x100 0x8 engine\nregion 0x200 0x8 game\nregion 0x100000100 0x8 game"
  header = concat(["snapshot 1\npointer-size 8\nmodule 0x0 engine\n", line, "\n{regions}\n\n"])
  header + List.filled(24, u8(0))
}

// Returns the line that's blamed and the reason, or none if the file is accepted.
fn refusal_of(file: [u8]) -> (Int, Problem)? {
  _ = parse(file) catch damaged { return (damaged.line, damaged.problem) }
  none
}

fn base_and_spans(snapshot: Snapshot, name: Str) -> (u64, List<(Int, Int)>) {
  module = snapshot.module_named(name) else panic("there's no such module")
  (module.base, module.spans.map(span => (Int(span.start), Int(span.end))))
}

test "a snapshot's regions and memory are read" {
  snapshot = parse(two_regions())
  expect snapshot.pointer_size == :eight
  expect snapshot.regions == [
    Region { name: "My Game.exe", start: 0x1000, end: 0x1010, position: 0 },
    Region { name: none, start: 0xffff800000000000, end: 0xffff800000000008, position: 16 },
  ]
  expect snapshot.memory() == List.filled_by(24, i => u8(i))
}

test "each of a thousand regions gets its own name, addresses and bytes" {
  pointer_bytes = each(u64(4), 8)
  areas = List.filled_by(1000, i => Area {
    start: u64(0x100 + i * 0x20),
    size: u64(8 + i % 4 * 8),
    name: if i % 3 == 0 { "library {i}" } else { "" },
  })

  // The last word of each region points to its start.
  words = Map.of(areas, area => (area.start + area.size - pointer_bytes, area.start))
  snapshot = Sketch { areas, words, pointer_bytes }.snapshot()
  expect snapshot.regions.map(region => {
    Area { start: region.start, size: region.end - region.start, name: region.name else "" }
  }) == areas

  for address in 0..0x8000 {
    if words.get(u64(address)) is some(word) {
      expect snapshot.pointer_at(u64(address)) == word
    } else {
      expect snapshot.pointer_at(u64(address)) fails _
    }
  }
}

test "empty lines in the memory aren't part of the header" {
  snapshot = parse("snapshot 1\npointer-size 4\nregion 0xfffffffc 0x4\n\n\n\n\n\n".bytes)
  expect snapshot.memory() == "\n\n\n\n"
}

test "a bad header is refused at its line" {
  expect parse([]) fails Damaged { line: 1, problem: :not_a_snapshot }
  expect parse(file_of("snapshot 2\n", 0)) fails Damaged { line: 1, problem: :not_a_snapshot }
  expect parse(file_of("snapshot 1\npointer-size 2\n\n", 0)) fails Damaged {
    line: 2,
    problem: :bad_pointer_size,
  }

  expect parse(file_of("snapshot 1\npointer-size 4\nregion 0xfffffffc 0x8\n\n", 8)) fails Damaged {
    line: 3,
    problem: :out_of_range,
  }
}

test "a header that lacks its empty line is refused where that line belongs" {
  header = "snapshot 1\npointer-size 8\nregion 0x100 0x10 game\n"
  memory = each("1234567\n\n0123456", "1\n3\n5\n7\n90123456")
  expect parse(concat([header, memory])) fails Damaged { line: 4, problem: :bad_region }
}

test "a header's first wrong line is the one that's blamed, whatever the memory holds" (seed: Int) {
  var rng = random.new(seed)
  region_count = 1 + rng.below(4)
  regions = List.filled_by(region_count, i => "region {hex.format(u64(i * 0x100))} 0x8\n")
  lines: List<Text> = ["snapshot 1\n", "pointer-size 8\n"] + regions + ["\n"]

  // The memory is full of line breaks. One at its very start would pass for the header's own.
  memory = concat([[0], List.filled_by(region_count * 8 - 1, _ => "\nx".bytes[rng.below(2)])])
  _ = parse(concat([lines.join(""), memory]))

  // One line is garbled, and the rest may be missing. Or it runs straight into the memory.
  wrong = rng.below(lines.size)
  ending = each("?" + lines[wrong..].join(""), "?" + lines[wrong], lines[wrong].replace("\n", ""))
  problem: Problem = match wrong {
    0 => :not_a_snapshot
    1 => :bad_pointer_size
    else => :bad_region
  }

  file = concat([lines[..wrong].join(""), ending, memory])
  expect parse(file) fails Damaged { line: wrong + 1, problem }
}

test "what an editor hides on the first wrong line is the reason that's given" (seed: Int) {
  var rng = random.new(seed)
  lines = [
    "snapshot 1",
    "pointer-size 8",
    "module 0x0 game",
    "region 0x0 0x8 game",
    "region 0x8 0x8",
    "",
  ]
  typos = lines.map(_ => if rng.chance(0.1) { "?" } else { "" })
  returns = lines.map(_ => if rng.chance(0.2) { "\r" } else { "" })
  memory = List.filled_by(16, _ => "\r\nx".bytes[rng.below(3)])
  plain = concat([List.filled_by(lines.size, i => "{typos[i]}{lines[i]}\n").join(""), memory])
  file =
    concat([List.filled_by(lines.size, i => "{typos[i]}{lines[i]}{returns[i]}\n").join(""), memory])

  if returns.find("\r") is some(index) and not typos[..index].has("?") {
    expect refusal_of(file) == (index + 1, :carriage_return)
  } else {
    expect refusal_of(file) == refusal_of(plain)
      and (refusal_of(file) is none) == not typos.has("?")
  }

  expect refusal_of(concat(["\u{feff}", file])) == (1, :byte_order_mark)
  utf16_mark: [u8; 2] = each([0xff, 0xfe], [0xfe, 0xff])
  expect refusal_of(concat([utf16_mark, file])) == (1, :utf16)
}

test "a carriage return without a line feed, or a mark after the start, is a stray character" {
  expect parse(
    each("snapshot 1\r", "snapshot 1\r \n", " \u{feff}snapshot 1\n").bytes
  ) fails Damaged { line: 1, problem: :not_a_snapshot }
  expect parse("snapshot 1\n\u{feff}pointer-size 8\n\n".bytes) fails Damaged {
    line: 2,
    problem: :bad_pointer_size,
  }

  expect parse("snapshot 1\npointer-size 8\n\r".bytes) fails Damaged {
    line: 3,
    problem: :bad_region,
  }
}

test "each mistake in a region is named" {
  expect refusal_of(with_second_region("region 0x110 0x8 library")) is none
  expect refusal_of(with_second_region(each("region 0x110", "region 272 8", "area 0x110 0x8")))
    == (4, :bad_region)
  expect refusal_of(with_second_region("region 0x110 0x0")) == (4, :empty_region)
  expect refusal_of(with_second_region(each("region 0x114 0x8", "region 0x110 0x4")))
    == (4, :unaligned)
  expect refusal_of(with_second_region("region 0xfffffffffffffff8 0x10")) == (4, :out_of_range)
  expect refusal_of(with_second_region(each("region 0x108 0x8", "region 0x0 0x8")))
    == (4, :out_of_order)
  expect refusal_of(with_second_region("region 0x110 0x8 {each("", "a\"b", "a\\", "a\rb")}"))
    == (4, :bad_name)
  expect refusal_of(with_second_region("region 0x110 0x8 a\r")) == (4, :carriage_return)
  expect refusal_of(with_second_region("region 0x110 0x8 game")) == (4, :repeated_name)
  expect refusal_of(with_second_region("region 0x110 0x7000000000000000")) == (4, :missing_bytes)
}

test "a module's regions are measured from its base, whatever lies between them" {
  lines = """
    module 0x1000 My Game.exe
    module 0x0 ゲーム
    region 0x1010 0x8 My Game.exe
    region 0x1018 0x8 My Game.exe
    region 0x1020 0x8 ゲーム
    region 0x1028 0x8
    region 0x1030 0x8 plain
    region 0x100000ff8 0x8 My Game.exe
    """

  snapshot = parse(with_regions(lines, 48))
  expect base_and_spans(snapshot, "My Game.exe")
    == (0x1000, [(0x10, 0x18), (0x18, 0x20), (0xffff_fff8, 0x1_0000_0000)])
  expect base_and_spans(snapshot, "ゲーム") == (0, [(0x1020, 0x1028)])
  expect base_and_spans(snapshot, "plain") == (0x1030, [(0, 8)])
}

test "a module may be at the top of the address space" {
  lines = "module 0xffffffffffffff00 game\nregion 0xfffffffffffffff0 0x8 game"
  expect base_and_spans(parse(with_regions(lines, 8)), "game")
    == (0xffff_ffff_ffff_ff00, [(0xf0, 0xf8)])
}

test "a base is aligned to the snapshot's own pointer size" {
  lines = "module 0x4 game\nregion 0x8 0x8 game\n\n"
  expect base_and_spans(parse(file_of("snapshot 1\npointer-size 4\n{lines}", 8)), "game")
    == (4, [(4, 12)])
  expect parse(file_of("snapshot 1\npointer-size 8\n{lines}", 8)) fails Damaged {
    line: 3,
    problem: :unaligned_base,
  }
}

test "each mistake in a module is named, at its line" {
  expect refusal_of(with_second_module(each("module 0x108 game", "module 0x200 game"))) is none
  expect refusal_of(
    with_second_module(each("module", "module 0x200", "module game", "module 512 game"))
  ) == (4, :bad_module)
  expect refusal_of(
    with_second_module(each("module  0x200 game", "module 0x10000000000000000 game"))
  ) == (4, :bad_module)
  expect refusal_of(with_second_module(concat(["module 0x200 game", [0xff]]))) == (4, :bad_module)
  expect refusal_of(
    with_second_module("module 0x200 {each("", "a\"b", "a\\", "ga\rme", "ga\u{9b}me")}")
  ) == (4, :bad_name)
  expect refusal_of(with_second_module("module 0x200 game\r")) == (4, :carriage_return)
  expect refusal_of(with_second_module("module 0x1fc game")) == (4, :unaligned_base)
  expect refusal_of(with_second_module("module {each("0x0", "0x8")} engine"))
    == (4, :repeated_module)
  expect refusal_of(with_second_module("module 0x200 {each("Game", "game ")}"))
    == (4, :empty_module)
  expect refusal_of(with_second_module("module 0x0 b\nmodule 0x0 a\nmodule 0x0 c"))
    == (4, :empty_module)
  expect refusal_of(with_second_module("region 0x0 0x8\nmodule 0x200 game")) == (5, :late_module)
  expect refusal_of(with_second_module("module 0x208 game")) == (6, :below_base)
  expect refusal_of(with_second_module("module 0x100 game")) == (7, :far_above_base)
}

test "one name's module line doesn't let another be repeated" {
  lines = "module 0x0 engine\nregion 0x0 0x8 engine\nregion 0x8 0x8 game\nregion 0x10 0x8 game"
  expect parse(with_regions(lines, 24)) fails Damaged { line: 6, problem: :repeated_name }
}

test "a name may have any character but a quote, a backslash or a control character" {
  for code in 0..0x3100 {
    c = Char.of(u32(code)) else panic("it isn't a character")
    is_control = code < 0x20 or 0x7f <= code <= 0x9f
    breaks_line = code is 0x2028 | 0x2029
    turns_text = code is 0x61c | 0x200e | 0x200f | 0x202a..=0x202e | 0x2066..=0x2069
    expect (code, is_valid_name("ga{c}me"))
      == (code, not (c is '"' | '\\' or is_control or breaks_line or turns_text))
  }

  expect is_valid_name("🎮.exe")
}

test "a file that's too short or too long is refused" {
  file = two_regions()
  for size in 0..file.size { expect parse(file[..size]) fails Damaged { .. } }
  expect parse(file + [0]) fails Damaged { problem: :extra_bytes, .. }
}

test "a changed byte is refused, or leaves regions that fill the memory" (at: u8, byte: u8) {
  var file = two_regions()
  file[Int(at) % file.size] = byte
  snapshot = parse(file) catch _ { return }
  expect snapshot.regions.sum(region => region.size()) == snapshot.memory().size
}
