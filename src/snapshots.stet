// A snapshot is the captured memory of one run of a game. Its file begins with lines of text:
//
//   snapshot 1
//   pointer-size 8
//   module 0x400000 game
//   region 0x404000 0x2000 game
//   region 0x7f0000000000 0x100000
//
// Each region has a start, a size, and a name if it holds fixed globals. A module line gives a name
// its base, and lets several regions have it. Without one, the base is the start of the one region
// that has the name. After an empty line come the bytes of all the regions, end to end.
//
// Three kinds of number say where something is. An *address* is the game's own. A *position* counts
// bytes of captured memory, so it skips the gaps between regions. A *slot* counts pointer-sized
// words in the same way.
import ./hex
import ./spans { Span }
import ./windows_text

part proofs/snapshots

must not panic

pub table PointerSize | bytes: Int | shift: Int {
  four                | 4          | 2
  eight               | 8          | 3
}

pub data Region { name: Text?, start: u64, end: u64, position: Size }
  where start < end, end - start <= 1 << 56

// How far above the base that a module line gives its regions may end.
const max_module_size: u64 = 0x1_0000_0000

// The regions that have one name. Each is a span of offsets from the base.
pub type Module { pub readonly base: u64, pub readonly spans: List<Span>, has_line: Bool }
  claim spans.are_ascending(@spans)

pub type Snapshot {
  pub readonly pointer_size: PointerSize,
  pub readonly regions: List<Region>,
  modules: Map<Text, Module>,
  file: List<u8>,
  header_size: Size,
} where header_size <= file.size
  claim is_laid_out(@regions, @pointer_size, @file.size - @header_size)
  claim is_name_index(@modules, @regions)

// The regions are aligned, and ascend without overlapping. Their bytes fill the memory in the same
// order, so each byte of it belongs to exactly one of them.
spec fn is_laid_out(regions: [Region], pointer_size: PointerSize, memory_size: Int) -> Bool {
  (every region in regions { fits(region, pointer_size, memory_size) })
    and (every i in 0..regions.size { regions[i].position == end_of_first(regions, i) })
    and end_of_first(regions, regions.size) == memory_size
    and every j in 0..regions.size {
      every i in 0..j {
        regions[i].end <= regions[j].start and regions[i].end_position() <= regions[j].position
      }
    }
}

// The position where the first `count` regions end.
spec fn end_of_first(regions: [Region], count: Int) -> Int {
  if regions.get(count - 1) is some(last) { last.end_position() } else { 0 }
}

// Whether the address is inside a region that has this name.
pub spec fn is_in_named(regions: [Region], name: Str, address: Int) -> Bool {
  any region in regions { region.name == name and region.start <= address < region.end }
}

// Whether the map has a module for each name and no other, whose spans are that name's regions.
spec fn is_name_index(modules: Map<Text, Module>, regions: [Region]) -> Bool {
  (every name, module in modules {
    module.spans.size > 0 and every offset: Int {
      spans.cover(module.spans, offset) == is_in_named(regions, name, module.base + offset)
    }
  })
    and every region in regions {
      if region.name is some(name) {
        modules.get(name) is some(module) and module.may_have(region)
      }
    }
}

spec fn Module.agrees_with(self, given_base: u64?) -> Bool {
  if @has_line { given_base == @base } else { given_base is none }
}

// Regions don't overlap, so a name with no module line can only have one.
spec fn Module.may_have(self, region: Region) -> Bool {
  if not @has_line { return region.start == @base }
  @base <= region.start and region.end <= @base + 0x1_0000_0000
}

spec fn fits(region: Region, pointer_size: PointerSize, memory_size: Int) -> Bool {
  region.start % u64(pointer_size.bytes) == 0
    and region.end % u64(pointer_size.bytes) == 0
    and region.position % pointer_size.bytes == 0
    and region.position + region.size() <= memory_size
}

pub table Problem  | message: Str {
  utf16            | windows_text.utf16_message
  byte_order_mark  | windows_text.mark_message
  carriage_return  | windows_text.crlf_message
  not_a_snapshot   | "expected \"snapshot 1\""
  bad_pointer_size | "expected \"pointer-size 4\" or \"pointer-size 8\""
  bad_module       | "expected \"module 0xBASE NAME\""
  late_module      | "a module line has to come before the first region"
  repeated_module  | "another module line has the same name"
  unaligned_base   | "the module's base has to be a multiple of the pointer size"
  empty_module     | "no region has this module's name"
  below_base       | "the region starts below its module's base"
  far_above_base   | "the region ends more than 0x100000000 above its module's base"
  bad_region       | "expected \"region 0xSTART 0xSIZE\" with an optional name, or an empty line"
  empty_region     | "the region is empty"
  unaligned        | "the region's start and size have to be multiples of the pointer size"
  out_of_range     | "the region doesn't fit in the address space"
  out_of_order     | "the region starts before the end of the one above it"
  bad_name         | "a name can't be empty, or have a quote, a backslash or a control character"
  repeated_name    | "another region has the same name"
  missing_bytes    | "the file ends before this region does"
  extra_bytes      | "the file has more bytes than its regions account for"
}

pub data Damaged { line: Int, problem: Problem }

// Whether its memory is all that comes after the file's first empty line.
pub spec fn Snapshot.is_read_from(self, file: [u8]) -> Bool {
  @file == file and file.cut_bytes("\n\n").1 is some(memory) and @memory() == memory
}

pub fn parse(take file: List<u8>) -> Snapshot fails Damaged {
  claim if succeeds { result.is_read_from(old file) }

  // If the empty line is missing, the header's lines run on into the memory. So they're all read
  // before any is measured against what follows them.
  (header, after_header) = file.cut_bytes("\n\n")
  Header { pointer_size, module_lines, region_lines, last_line } = parse_header(
    file, header,
  ) catch damaged {
    fail Damaged { ..damaged, problem: hidden_problem(file, damaged.line) else damaged.problem }
  }

  memory = after_header else fail Damaged { line: last_line, problem: :bad_region }
  if first_without_region(module_lines, region_lines) is some(line) {
    fail Damaged { line, problem: :empty_module }
  }

  var regions = List<Region>(), modules = Map<Text, Module>()
  regions.reserve(region_lines.size)
  modules.reserve(region_lines.count(listed => listed.name is not none))
  var position: Size = 0
  for listed in region_lines {
    invariant position % pointer_size.bytes == 0 and position <= memory.size
    invariant is_laid_out(regions, pointer_size, position)
    invariant is_name_index(modules, regions)
    invariant every name, module in modules { module.agrees_with(module_lines.get(name)?.base) }

    line = listed.number
    if i128(listed.end - listed.start) > memory.size - position {
      fail Damaged { line, problem: :missing_bytes }
    }

    region = Region { name: listed.name, start: listed.start, end: listed.end, position }
    if regions.last() is some(previous) and region.start < previous.end {
      fail Damaged { line, problem: :out_of_order }
    }

    if region.name is some(name) {
      // The module's other regions are all below this one.
      prove if modules.get(name) is some(module) {
        every span in module.spans { module.base + span.end <= region.start }
      } by {
        if modules.get(name) is some(module) {
          prove every span in module.spans { module.base + span.end <= region.start } by {
            prove spans.cover(module.spans, span.end - 1)
          }
        }
      }

      add_to_module(edit modules, name, region, module_lines.get(name)?.base) catch problem {
        fail Damaged { line, problem }
      }
    }

    position += region.size()
    regions.push(region)
  }

  if position < memory.size { fail Damaged { line: last_line, problem: :extra_bytes } }
  header_size = file.size - memory.size
  Snapshot { pointer_size, regions, modules, file, header_size }
}

type Header {
  pointer_size: PointerSize,
  module_lines: Map<Text, ModuleLine>,
  region_lines: List<RegionLine>,
  last_line: Int,
}

// `header` is the start of the file, up to its first empty line.
fn parse_header(file: [u8], header: [u8]) -> Header fails Damaged {
  if not file.starts_with("snapshot 1\n") { fail Damaged { line: 1, problem: :not_a_snapshot } }
  lines = header.split('\n').list()
  pointer_size = parse_pointer_size(lines.get(1) else "")
    else fail Damaged { line: 2, problem: :bad_pointer_size }
  module_lines = parse_module_lines(lines, pointer_size)
  region_lines = parse_region_lines(lines, 2 + module_lines.size, pointer_size)
  Header { pointer_size, module_lines, region_lines, last_line: lines.size }
}

// Returns what's wrong with a line that couldn't be read, if it's something that an editor hides.
fn hidden_problem(file: [u8], line: Int) -> Problem? {
  if windows_text.is_utf16(file) { return :utf16 }
  if windows_text.has_mark(file) { return :byte_order_mark }
  if windows_text.has_crlf_at(file, line) { :carriage_return } else { none }
}

// `given_base` is from the name's module line, if it has one.
fn add_to_module(edit modules: Map<Text, Module>, name: Str, region: Region, given_base: u64?)
    fails Problem {
  proved require if modules.get(name) is some(module) {
    module.agrees_with(given_base)
      and every span in module.spans { module.base + span.end <= region.start }
  }

  claim every other: Text {
    if other != name { modules.get(other) == (old modules).get(other) }
  }

  // The module gains the region, and nothing else.
  claim if succeeds {
    modules.get(name) is some(module)
      and module.agrees_with(given_base)
      and module.may_have(region)
      and module.spans.size > 0
      and every offset: Int {
        spans.cover(module.spans, offset)
          == (region.start <= module.base + offset < region.end
            or ((old modules).get(name) is some(before) and spans.cover(before.spans, offset)))
      }
  }

  base = given_base else region.start
  has_line = given_base is not none
  if region.start < base { fail :below_base }
  if has_line and region.end - base > max_module_size { fail :far_above_base }

  span = Span { start: Int(region.start - base), end: Int(region.end - base) }
  if edit modules.get(name) is some(module) {
    if not has_line { fail :repeated_name }
    module.spans.push(span)
  } else {
    modules[name] = Module { base, spans: [span], has_line }
  }
}

fn parse_pointer_size(line: [u8]) -> PointerSize? {
  if line == "pointer-size 4" { :four } else if line == "pointer-size 8" { :eight } else { none }
}

type ModuleLine { number: Int, base: u64 }

fn is_module_line(line: [u8]) -> Bool { line.cut(' ').0 == "module" }

// Reads the module lines that follow the pointer size. The result has an entry for each, in order.
fn parse_module_lines(lines: [[u8]], pointer_size: PointerSize) -> Map<Text, ModuleLine>
    fails Damaged {
  var module_lines = Map<Text, ModuleLine>()
  for index in 2..lines.size {
    if not is_module_line(lines[index]) { break }
    line = index + 1
    (name, base) = parse_module_line(lines[index], pointer_size) catch problem {
      fail Damaged { line, problem }
    }

    if module_lines.has(name) { fail Damaged { line, problem: :repeated_module } }
    module_lines[name] = ModuleLine { number: line, base }
  }

  module_lines
}

fn parse_module_line(line: [u8], pointer_size: PointerSize) -> (Text, u64) fails Problem {
  text = line.utf8() else fail :bad_module
  ("module", some(fields)) = text.cut(' ') else fail :bad_module
  (base_text, some(name)) = fields.cut(' ') else fail :bad_module
  base = hex.parse(base_text) else fail :bad_module

  if base % u64(pointer_size.bytes) != 0 { fail :unaligned_base }
  if not is_valid_name(name) { fail :bad_name }
  (name, base)
}

// Returns the number of the first module line whose name no region has.
fn first_without_region(module_lines: Map<Text, ModuleLine>, region_lines: [RegionLine]) -> Int? {
  var unused = Set.of(module_lines.keys())
  for listed in region_lines {
    if unused.is_empty() { return none }
    if listed.name is some(name) { _ = unused.swap_remove(name) }
  }

  for name, listed in module_lines {
    if unused.has(name) { return listed.number }
  }

  none
}

// A region as its line gives it, before it's known to have its bytes.
type RegionLine { number: Int, name: Text?, start: u64, end: u64 } where start < end

// Reads the lines from the index `first` on.
fn parse_region_lines(lines: [[u8]], first: Int, pointer_size: PointerSize) -> List<RegionLine>
    fails Damaged {
  require first >= 0
  claim if succeeds {
    every listed in result {
      listed.start % u64(pointer_size.bytes) == 0 and listed.end % u64(pointer_size.bytes) == 0
    }
  }

  var region_lines = List<RegionLine>()
  for index in first..lines.size {
    line = index + 1
    listed = parse_region_line(lines[index], line, pointer_size) catch problem {
      fail Damaged { line, problem }
    }

    region_lines.push(listed)
  }

  region_lines
}

fn parse_region_line(line: [u8], number: Int, pointer_size: PointerSize) -> RegionLine
    fails Problem {
  if is_module_line(line) { fail :late_module }
  text = line.utf8() else fail :bad_region
  ("region", some(fields)) = text.cut(' ') else fail :bad_region
  (start_text, some(after_start)) = fields.cut(' ') else fail :bad_region
  (size_text, name) = after_start.cut(' ')
  start = hex.parse(start_text) else fail :bad_region
  size = hex.parse(size_text) else fail :bad_region

  if size == 0 { fail :empty_region }
  alignment = u64(pointer_size.bytes)
  if start % alignment != 0 or size % alignment != 0 { fail :unaligned }
  end = start.checked_add(size) else fail :out_of_range
  if pointer_size == :four and end > 1 << 32 { fail :out_of_range }
  if name is some(given) and not is_valid_name(given) { fail :bad_name }
  RegionLine { number, name, start, end }
}

// Names are printed between quotes, and have to be safe to paste into a timer's script.
pub fn is_valid_name(name: Str) -> Bool {
  not name.is_empty() and name.chars.all(c => c is not '"' | '\\' and not c.is_unsafe_to_print())
}

pub fn Region.size(self) -> Size {
  claim result == @end - @start

  Int(@end - @start)
}

pub fn Region.end_position(self) -> Int { @position + @size() }

// The bytes of all the regions, end to end.
pub fn Snapshot.memory(self) -> [u8] { @file[@header_size..] }

pub fn Snapshot.slot_count(self) -> Size { @memory().size >> @pointer_size.shift }

// Returns what's stored in a slot, whether or not it's a pointer.
pub inline fn Snapshot.word(self, slot: Size) -> u64 {
  require slot < @slot_count()

  match @pointer_size {
    :four => u64(@memory().load_le32(slot * 4))
    :eight => @memory().load_le64(slot * 8)
  }
}

// Returns the index of the first region that ends above `address`. That's the one that holds it, or
// else the next one, or else the number of regions.
pub fn Snapshot.region_from(self, address: u64) -> Size {
  @regions.partition_point(region => region.end <= address)
}

// Returns none if the byte at `address` wasn't captured.
pub fn Snapshot.position_of(self, address: u64) -> Int? {
  claim (result is not none) == any region in @regions { region.start <= address < region.end }
  claim every region in @regions {
    if region.start <= address < region.end {
      result is some(position) and position == region.position + Int(address - region.start)
    }
  }

  region = try @regions.get(@region_from(address))
  if address < region.start { return none }
  region.position + Int(address - region.start)
}

pub fn Snapshot.is_captured(self, address: u64) -> Bool {
  claim result == any region in @regions { region.start <= address < region.end }

  @position_of(address) is not none
}

// The position that a slot points to, or none if it doesn't hold a pointer.
pub spec fn Snapshot.target_of(self, slot: Int) -> Int? {
  if 0 <= slot < @slot_count() and @word(slot) != 0 { @position_of(@word(slot)) } else { none }
}

pub spec fn Snapshot.has_name(self, name: Str) -> Bool {
  any region in @regions { region.name == name }
}

// Lists each name once, however many regions have it.
pub fn Snapshot.names(self) -> List<Text> {
  claim every name: Text { result.has(name) == @has_name(name) }

  prove every _, module in @modules { spans.cover(module.spans, module.spans[0].start) }
  @modules.keys()
}

// Returns the module of fixed globals that has this name. It's called for every chain and every
// name, so it mustn't take a pass over the regions.
pub fn Snapshot.module_named(self, name: Str) -> read Module? {
  claim (result is not none) == @has_name(name)
  claim if result is some(module) {
    every offset: Int {
      spans.cover(module.spans, offset) == is_in_named(@regions, name, module.base + offset)
    }
  }

  claim every region in @regions {
    if region.name == name { result is some(module) and module.may_have(region) }
  }

  prove if @modules.get(name) is some(module) { spans.cover(module.spans, module.spans[0].start) }
  @modules.get(name)
}

// Whether `value` is a pointer that's stored at `address`. It has to be aligned, it can't be null,
// and both all of its bytes and what it points to have to be captured.
pub spec fn Snapshot.holds_pointer(self, address: u64, value: Int) -> Bool {
  address % u64(@pointer_size.bytes) == 0
    and value != 0
    and (any region in @regions { region.start <= value < region.end })
    and @holds_word(address, value)
}

spec fn Snapshot.holds_word(self, address: u64, value: Int) -> Bool {
  any region in @regions {
    region.start <= address
      and address + @pointer_size.bytes <= region.end
      and @stores(region.position + Int(address - region.start), value)
  }
}

spec fn Snapshot.stores(self, position: Int, value: Int) -> Bool {
  match @pointer_size {
    :four => @memory().le32(position) is some(word) and word == value
    :eight => @memory().le64(position) is some(word) and word == value
  }
}

// Why there's no pointer at an address.
pub table Flaw | message: Str {
  unaligned    | "is unaligned"
  not_captured | "wasn't captured"
  null         | "is null"
  stray        | "points outside captured memory"
}

// Whether the word at `address` has this flaw, and none that's listed before it.
pub spec fn Snapshot.has_flaw(self, address: u64, flaw: Flaw) -> Bool {
  is_aligned = address % u64(@pointer_size.bytes) == 0
  match flaw {
    :unaligned => not is_aligned
    :not_captured => is_aligned and not @captures(address)
    :null => is_aligned and @holds_word(address, 0)
    :stray => is_aligned and any value: u64 {
      @holds_word(address, value) and value != 0 and not @captures(value)
    }
  }
}

pub fn Snapshot.pointer_at(self, address: u64) -> u64 fails Flaw {
  claim every value: u64 {
    (succeeds and result == value) == @holds_pointer(address, value)
  }

  claim if fails Flaw(flaw) { @has_flaw(address, flaw) }

  if address % u64(@pointer_size.bytes) != 0 { fail :unaligned }
  position = @position_of(address) else fail :not_captured
  value = @word(position >> @pointer_size.shift)
  prove @holds_word(address, value)
  if value == 0 { fail :null }
  if not @is_captured(value) { fail :stray }
  value
}
