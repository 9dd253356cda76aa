// Reads a snapshot from its file, which begins with lines of text:
//
//   snapshot 1
//   pointer-size 8
//   module 0x400000 game
//   region 0x404000 0x2000 game
//   region 0x7f0000000000 0x100000
//
// Each region has a start, a size, and a name if it holds fixed globals. A module line gives a name
// its base, and lets several regions have it. Without one, the base is the start of the one region
// that has the name. After an empty line come the bytes of all the regions, end to end.
import ./hex
import ./snapshots { Module, PointerSize, Region, Snapshot, is_laid_out, is_name_index }
import ./spans { Span }
import ./windows_text

part snapshot_headers

must not panic

// How far above the base that a module line gives its regions may end.
const max_module_size: u64 = 0x1_0000_0000

pub table Problem  | message: Str {
  utf16            | windows_text.utf16_message
  byte_order_mark  | windows_text.mark_message
  carriage_return  | windows_text.crlf_message
  not_a_snapshot   | "expected \"snapshot 1\""
  bad_pointer_size | "expected \"pointer-size 4\" or \"pointer-size 8\""
  bad_module       | "expected \"module 0xBASE NAME\""
  late_module      | "a module line has to come before the first region"
  repeated_module  | "another module line has the same name"
  unaligned_base   | "the module's base has to be a multiple of the pointer size"
  empty_module     | "no region has this module's name"
  below_base       | "the region starts below its module's base"
  far_above_base   | "the region ends more than 0x100000000 above its module's base"
  bad_region       | "expected \"region 0xSTART 0xSIZE\" with an optional name, or an empty line"
  empty_region     | "the region is empty"
  unaligned        | "the region's start and size have to be multiples of the pointer size"
  out_of_range     | "the region doesn't fit in the address space"
  out_of_order     | "the region starts before the end of the one above it"
  bad_name         | "a name can't be empty, or have a quote, a backslash or a control character"
  repeated_name    | "another region has the same name"
  missing_bytes    | "the file ends before this region does"
  extra_bytes      | "the file has more bytes than its regions account for"
}

pub data Damaged { line: Int, problem: Problem }

// Whether the snapshot's memory is all that comes after the file's first empty line.
pub spec fn is_read_from(snapshot: Snapshot, file: [u8]) -> Bool {
  snapshot.file == file and file.cut_bytes("\n\n").1 is some(memory) and snapshot.memory() == memory
}

pub fn parse(take file: List<u8>) -> Snapshot fails Damaged {
  claim if succeeds { is_read_from(result, old file) }

  // If the empty line is missing, the header's lines run on into the memory. So they're all read
  // before any is measured against what follows them.
  (text, after_header) = file.cut_bytes("\n\n")
  header = parse_header(file, text)
  memory = after_header else fail Damaged { line: header.last_line, problem: :bad_region }
  if header.first_without_region() is some(line) { fail Damaged { line, problem: :empty_module } }

  pointer_size = header.pointer_size
  (regions, modules) = lay_out(header, memory.size)
  header_size = file.size - memory.size
  Snapshot(pointer_size, regions, modules, file, header_size)
}

// Gives each region its bytes and its module. That's done a region at a time, so that the first one
// with either kind of mistake is blamed.
fn lay_out(take header: Header, memory_size: Size) -> (List<Region>, Map<Text, Module>)
    fails Damaged {
  claim if succeeds {
    is_laid_out(result.0, old header.pointer_size, memory_size)
      and is_name_index(result.1, result.0)
  }

  Header { pointer_size, module_lines, region_lines, last_line } = take header
  var regions = List<Region>(), modules = Map<Text, Module>()
  regions.reserve(region_lines.size)
  modules.reserve(region_lines.count(listed => listed.name is not none))
  var position: Size = 0
  for listed in region_lines {
    invariant position % pointer_size.bytes == 0 and position <= memory_size
    invariant is_laid_out(regions, pointer_size, position)
    invariant is_name_index(modules, regions)
    invariant every name, module in modules { agrees_with(module, module_lines.get(name)?.base) }

    line = listed.number
    if i128(listed.end - listed.start) > memory_size - position {
      fail Damaged { line, problem: :missing_bytes }
    }

    region = Region { name: listed.name, start: listed.start, end: listed.end, position }
    if regions.last() is some(previous) and region.start < previous.end {
      fail Damaged { line, problem: :out_of_order }
    }

    if region.name is some(name) {
      // The module's other regions are all below this one.
      prove if modules.get(name) is some(module) {
        every span in module.spans { module.base + span.end <= region.start }
      } by {
        if modules.get(name) is some(module) {
          prove every span in module.spans { module.base + span.end <= region.start } by {
            prove spans.cover(module.spans, span.end - 1)
          }
        }
      }

      add_to_module(edit modules, name, region, module_lines.get(name)?.base) catch problem {
        fail Damaged { line, problem }
      }
    }

    position += region.size()
    regions.push(region)
  }

  if position < memory_size { fail Damaged { line: last_line, problem: :extra_bytes } }

  (regions, modules)
}

spec fn agrees_with(module: Module, given_base: u64?) -> Bool {
  if module.has_line { given_base == module.base } else { given_base is none }
}

// `given_base` is from the name's module line, if it has one.
fn add_to_module(edit modules: Map<Text, Module>, name: Str, region: Region, given_base: u64?)
    fails Problem {
  proved require if modules.get(name) is some(module) {
    agrees_with(module, given_base)
      and every span in module.spans { module.base + span.end <= region.start }
  }

  claim every other: Text {
    if other != name { modules.get(other) == (old modules).get(other) }
  }

  // The module gains the region, and nothing else.
  claim if succeeds {
    modules.get(name) is some(module)
      and agrees_with(module, given_base)
      and module.may_have(region)
      and module.spans.size > 0
      and every offset: Int {
        spans.cover(module.spans, offset)
          == (region.start <= module.base + offset < region.end
            or ((old modules).get(name) is some(before) and spans.cover(before.spans, offset)))
      }
  }

  base = given_base else region.start
  has_line = given_base is not none
  if region.start < base { fail :below_base }
  if has_line and region.end - base > max_module_size { fail :far_above_base }

  span = Span { start: Int(region.start - base), end: Int(region.end - base) }
  if edit modules.get(name) is some(module) {
    if not has_line { fail :repeated_name }
    module.add_span(span)
  } else {
    modules[name] = Module(base, span, has_line)
  }
}
