// Reads the lines of text that a snapshot's file begins with.
part of snapshot_files

type Header {
  pointer_size: PointerSize,
  module_lines: Map<Text, ModuleLine>,
  region_lines: List<RegionLine>,
  last_line: Int,
}
  claim every listed in @region_lines {
    listed.start % u64(@pointer_size.bytes) == 0 and listed.end % u64(@pointer_size.bytes) == 0
  }

// Returns the number of the first module line whose name no region has.
fn Header.first_without_region(self) -> Int? {
  var unused = Set.of(@module_lines.keys())
  for listed in @region_lines {
    if unused.is_empty() { return none }
    if listed.name is some(name) { _ = unused.swap_remove(name) }
  }

  for name, listed in @module_lines {
    if unused.has(name) { return listed.number }
  }

  none
}

// `text` is the start of the file, up to its first empty line.
fn parse_header(file: [u8], text: [u8]) -> Header fails Damaged {
  parse_lines(file, text) catch damaged {
    fail Damaged { ..damaged, problem: hidden_problem(file, damaged.line) else damaged.problem }
  }
}

// Returns what's wrong with a line that couldn't be read, if it's something that an editor hides.
fn hidden_problem(file: [u8], line: Int) -> Problem? {
  if windows_text.is_utf16(file) { return :utf16 }
  if windows_text.has_mark(file) { return :byte_order_mark }
  if windows_text.has_crlf_at(file, line) { :carriage_return } else { none }
}

fn parse_lines(file: [u8], text: [u8]) -> Header fails Damaged {
  if not file.starts_with("snapshot 1\n") { fail Damaged { line: 1, problem: :not_a_snapshot } }
  lines = text.split('\n').list()
  pointer_size = parse_pointer_size(lines.get(1) else "")
    else fail Damaged { line: 2, problem: :bad_pointer_size }
  module_lines = parse_module_lines(lines, pointer_size)
  region_lines = parse_region_lines(lines, 2 + module_lines.size, pointer_size)
  Header { pointer_size, module_lines, region_lines, last_line: lines.size }
}

fn parse_pointer_size(line: [u8]) -> PointerSize? {
  if line == "pointer-size 4" { :four } else if line == "pointer-size 8" { :eight } else { none }
}

type ModuleLine { number: Int, base: u64 }

fn is_module_line(line: [u8]) -> Bool { line.cut(' ').0 == "module" }

// Reads the module lines that follow the pointer size. The result has an entry for each, in order.
fn parse_module_lines(lines: [[u8]], pointer_size: PointerSize) -> Map<Text, ModuleLine>
    fails Damaged {
  var module_lines = Map<Text, ModuleLine>()
  for index in 2..lines.size {
    if not is_module_line(lines[index]) { break }
    line = index + 1
    (name, base) = parse_module_line(lines[index], pointer_size) catch problem {
      fail Damaged { line, problem }
    }

    if module_lines.has(name) { fail Damaged { line, problem: :repeated_module } }
    module_lines[name] = ModuleLine { number: line, base }
  }

  module_lines
}

fn parse_module_line(line: [u8], pointer_size: PointerSize) -> (Text, u64) fails Problem {
  text = line.utf8() else fail :bad_module
  ("module", some(fields)) = text.cut(' ') else fail :bad_module
  (base_text, some(name)) = fields.cut(' ') else fail :bad_module
  base = hex.parse(base_text) else fail :bad_module

  if base % u64(pointer_size.bytes) != 0 { fail :unaligned_base }
  if not is_valid_name(name) { fail :bad_name }
  (name, base)
}

// A region as its line gives it, before it's known to have its bytes.
type RegionLine { number: Int, name: Text?, start: u64, end: u64 } where start < end

// Reads the lines from the index `first` on.
fn parse_region_lines(lines: [[u8]], first: Int, pointer_size: PointerSize) -> List<RegionLine>
    fails Damaged {
  require first >= 0
  claim if succeeds {
    every listed in result {
      listed.start % u64(pointer_size.bytes) == 0 and listed.end % u64(pointer_size.bytes) == 0
    }
  }

  var region_lines = List<RegionLine>()
  for index in first..lines.size {
    line = index + 1
    listed = parse_region_line(lines[index], line, pointer_size) catch problem {
      fail Damaged { line, problem }
    }

    region_lines.push(listed)
  }

  region_lines
}

fn parse_region_line(line: [u8], number: Int, pointer_size: PointerSize) -> RegionLine
    fails Problem {
  if is_module_line(line) { fail :late_module }
  text = line.utf8() else fail :bad_region
  ("region", some(fields)) = text.cut(' ') else fail :bad_region
  (start_text, some(after_start)) = fields.cut(' ') else fail :bad_region
  (size_text, name) = after_start.cut(' ')
  start = hex.parse(start_text) else fail :bad_region
  size = hex.parse(size_text) else fail :bad_region

  if size == 0 { fail :empty_region }
  alignment = u64(pointer_size.bytes)
  if start % alignment != 0 or size % alignment != 0 { fail :unaligned }
  end = start.checked_add(size) else fail :out_of_range
  if pointer_size == :four and end > 1 << 32 { fail :out_of_range }
  if name is some(given) and not is_valid_name(given) { fail :bad_name }
  RegionLine { number, name, start, end }
}

// Names are printed between quotes, and have to be safe to paste into a timer's script.
pub fn is_valid_name(name: Str) -> Bool {
  not name.is_empty() and name.chars.all(c => c is not '"' | '\\' and not c.is_unsafe_to_print())
}
