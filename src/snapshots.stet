// A snapshot is the captured memory of one run of a game, which chains are looked up in.
//
// Three kinds of number say where something is. An *address* is the game's own. A *position* counts
// bytes of captured memory, so it skips the gaps between regions. A *slot* counts pointer-sized
// words in the same way.
import ./spans { Span }

part proofs/snapshots

must not panic

pub table PointerSize | bytes: Int | shift: Int {
  four                | 4          | 2
  eight               | 8          | 3
}

pub data Region { name: Text?, start: u64, end: u64, position: Size }
  where start < end, end - start <= 1 << 56

// The regions that have one name. Each is a span of offsets from the base, which is from a module
// line if it has one.
pub type Module {
  pub readonly base: u64,
  pub readonly spans: List<Span>,
  pub readonly has_line: Bool,
}
  claim spans.are_ascending(@spans)

// It keeps its whole file, so that the memory needn't be copied out.
pub type Snapshot {
  pub readonly pointer_size: PointerSize,
  pub readonly regions: List<Region>,
  modules: Map<Text, Module>,
  pub readonly file: List<u8>,
  header_size: Size,
} where header_size <= file.size
  claim is_laid_out(@regions, @pointer_size, @file.size - @header_size)
  claim is_name_index(@modules, @regions)

// The regions are aligned, and ascend without overlapping. Their bytes fill the memory in the same
// order, so each byte of it belongs to exactly one of them.
pub spec fn is_laid_out(regions: [Region], pointer_size: PointerSize, memory_size: Int) -> Bool {
  (every region in regions { fits(region, pointer_size, memory_size) })
    and (every i in 0..regions.size { regions[i].position == end_of_first(regions, i) })
    and end_of_first(regions, regions.size) == memory_size
    and every j in 0..regions.size {
      every i in 0..j {
        regions[i].end <= regions[j].start and regions[i].end_position() <= regions[j].position
      }
    }
}

// The position where the first `count` regions end.
spec fn end_of_first(regions: [Region], count: Int) -> Int {
  if regions.get(count - 1) is some(last) { last.end_position() } else { 0 }
}

// Whether the address is inside a region that has this name.
pub spec fn is_in_named(regions: [Region], name: Str, address: Int) -> Bool {
  any region in regions { region.name == name and region.start <= address < region.end }
}

// Whether the map has a module for each name and no other, whose spans are that name's regions.
pub spec fn is_name_index(modules: Map<Text, Module>, regions: [Region]) -> Bool {
  (every name, module in modules {
    module.spans.size > 0 and every offset: Int {
      spans.cover(module.spans, offset) == is_in_named(regions, name, module.base + offset)
    }
  })
    and every region in regions {
      if region.name is some(name) {
        modules.get(name) is some(module) and module.may_have(region)
      }
    }
}

// Regions don't overlap, so a name with no module line can only have one.
pub spec fn Module.may_have(self, region: Region) -> Bool {
  if not @has_line { return region.start == @base }
  @base <= region.start and region.end <= @base + 0x1_0000_0000
}

spec fn fits(region: Region, pointer_size: PointerSize, memory_size: Int) -> Bool {
  region.start % u64(pointer_size.bytes) == 0
    and region.end % u64(pointer_size.bytes) == 0
    and region.position % pointer_size.bytes == 0
    and region.position + region.size() <= memory_size
}

pub fn Module.new(base: u64, span: Span, has_line: Bool) -> Module {
  Module { base, spans: [span], has_line }
}

pub fn Module.add_span(edit self, span: Span) {
  proved require every earlier in @spans { earlier.end <= span.start }

  @spans.push(span)
}

pub fn Snapshot.new(
  pointer_size: PointerSize,
  take regions: List<Region>,
  take modules: Map<Text, Module>,
  take file: List<u8>,
  header_size: Size,
) -> Snapshot {
  proved require header_size <= file.size
  proved require is_laid_out(regions, pointer_size, file.size - header_size)
  proved require is_name_index(modules, regions)

  Snapshot { pointer_size, regions, modules, file, header_size }
}

pub fn Region.size(self) -> Size {
  claim result == @end - @start

  Int(@end - @start)
}

pub fn Region.end_position(self) -> Int { @position + @size() }

// The bytes of all the regions, end to end.
pub fn Snapshot.memory(self) -> [u8] { @file[@header_size..] }

pub fn Snapshot.slot_count(self) -> Size { @memory().size >> @pointer_size.shift }

// Returns what's stored in a slot, whether or not it's a pointer.
pub inline fn Snapshot.word(self, slot: Size) -> u64 {
  require slot < @slot_count()

  match @pointer_size {
    :four => u64(@memory().load_le32(slot * 4))
    :eight => @memory().load_le64(slot * 8)
  }
}

// Returns the index of the first region that ends above `address`. That's the one that holds it, or
// else the next one, or else the number of regions.
pub fn Snapshot.region_from(self, address: u64) -> Size {
  @regions.partition_point(region => region.end <= address)
}

// Returns none if the byte at `address` wasn't captured.
pub fn Snapshot.position_of(self, address: u64) -> Int? {
  claim (result is not none) == any region in @regions { region.start <= address < region.end }
  claim every region in @regions {
    if region.start <= address < region.end {
      result is some(position) and position == region.position + Int(address - region.start)
    }
  }

  region = try @regions.get(@region_from(address))
  if address < region.start { return none }
  region.position + Int(address - region.start)
}

pub fn Snapshot.is_captured(self, address: u64) -> Bool {
  claim result == any region in @regions { region.start <= address < region.end }

  @position_of(address) is not none
}

// The position that a slot points to, or none if it doesn't hold a pointer.
pub spec fn Snapshot.target_of(self, slot: Int) -> Int? {
  if 0 <= slot < @slot_count() and @word(slot) != 0 { @position_of(@word(slot)) } else { none }
}

pub spec fn Snapshot.has_name(self, name: Str) -> Bool {
  any region in @regions { region.name == name }
}

// Lists each name once, however many regions have it.
pub fn Snapshot.names(self) -> List<Text> {
  claim every name: Text { result.has(name) == @has_name(name) }

  prove every _, module in @modules { spans.cover(module.spans, module.spans[0].start) }
  @modules.keys()
}

// Returns the module of fixed globals that has this name. It's called for every chain and every
// name, so it mustn't take a pass over the regions.
pub fn Snapshot.module_named(self, name: Str) -> read Module? {
  claim (result is not none) == @has_name(name)
  claim if result is some(module) {
    every offset: Int {
      spans.cover(module.spans, offset) == is_in_named(@regions, name, module.base + offset)
    }
  }

  claim every region in @regions {
    if region.name == name { result is some(module) and module.may_have(region) }
  }

  prove if @modules.get(name) is some(module) { spans.cover(module.spans, module.spans[0].start) }
  @modules.get(name)
}

// Whether `value` is a pointer that's stored at `address`. It has to be aligned, it can't be null,
// and both all of its bytes and what it points to have to be captured.
pub spec fn Snapshot.holds_pointer(self, address: u64, value: Int) -> Bool {
  address % u64(@pointer_size.bytes) == 0
    and value != 0
    and (any region in @regions { region.start <= value < region.end })
    and @holds_word(address, value)
}

spec fn Snapshot.holds_word(self, address: u64, value: Int) -> Bool {
  any region in @regions {
    region.start <= address
      and address + @pointer_size.bytes <= region.end
      and @stores(region.position + Int(address - region.start), value)
  }
}

spec fn Snapshot.stores(self, position: Int, value: Int) -> Bool {
  match @pointer_size {
    :four => @memory().le32(position) is some(word) and word == value
    :eight => @memory().le64(position) is some(word) and word == value
  }
}

// Why there's no pointer at an address.
pub table Flaw | message: Str {
  unaligned    | "is unaligned"
  not_captured | "wasn't captured"
  null         | "is null"
  stray        | "points outside captured memory"
}

// Whether the word at `address` has this flaw, and none that's listed before it.
pub spec fn Snapshot.has_flaw(self, address: u64, flaw: Flaw) -> Bool {
  is_aligned = address % u64(@pointer_size.bytes) == 0
  match flaw {
    :unaligned => not is_aligned
    :not_captured => is_aligned and not @captures(address)
    :null => is_aligned and @holds_word(address, 0)
    :stray => is_aligned and any value: u64 {
      @holds_word(address, value) and value != 0 and not @captures(value)
    }
  }
}

pub fn Snapshot.pointer_at(self, address: u64) -> u64 fails Flaw {
  claim every value: u64 {
    (succeeds and result == value) == @holds_pointer(address, value)
  }

  claim if fails Flaw(flaw) { @has_flaw(address, flaw) }

  if address % u64(@pointer_size.bytes) != 0 { fail :unaligned }
  position = @position_of(address) else fail :not_captured
  value = @word(position >> @pointer_size.shift)
  prove @holds_word(address, value)
  if value == 0 { fail :null }
  if not @is_captured(value) { fail :stray }
  value
}
