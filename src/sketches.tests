// Tests describe memory by a sketch, and turn that into a snapshot by way of its file.
import ./chains { Run }
import ./slot_sets { Cursor, SlotSet }
import ./snapshot_files
import ./snapshots { Snapshot }

pub data Area { start: u64, size: u64, name: Text = "" }

// `words` has the value at each aligned address. The rest are zero. `bases` has the module lines.
pub data Sketch {
  areas: List<Area>,
  words: Map<u64, u64>,
  pointer_bytes: u64 = 8,
  bases: Map<Text, u64> = Map(),
}

// A test builds a game as its header would list it, with a call for each line:
//
//   Sketch(4).module(0x1000, "game").region(0x1100, 4, "game", words: [0x2000]).region(0x2000, 8)
pub fn Sketch.new(pointer_bytes: u64) -> Sketch {
  Sketch { areas: [], words: Map(), pointer_bytes }
}

pub fn Sketch.module(take self, base: u64, name: Text) -> Sketch {
  var sketch = self
  sketch.bases[name] = base
  sketch
}

// The region begins with `words`, and the rest of it is zero.
pub fn Sketch.region(
  take self,
  start: u64,
  size: u64,
  name: Text = "",
  words: [u64] = [],
) -> Sketch {
  require u64(words.size) * @pointer_bytes <= size

  var sketch = self
  sketch.areas.push(Area { start, size, name })
  for i, word in words { sketch.words[start + u64(i) * sketch.pointer_bytes] = word }
  sketch
}

pub fn Sketch.file(self) -> List<u8> {
  var header = "snapshot 1\npointer-size {@pointer_bytes}\n", memory = List<u8>()
  for name, base in @bases { header.add("module 0x{base.hex(1)} {name}\n") }
  for area in @areas {
    header.add("region 0x{area.start.hex(1)} 0x{area.size.hex(1)} {area.name}".trim() + "\n")
    var bytes = List.filled(Int(area.size), u8(0))
    for address, value in @words {
      if address < area.start or address - area.start >= area.size { continue }
      at = Int(address - area.start)
      if @pointer_bytes == 8 {
        bytes.store_le64(at, value)
      } else {
        bytes.store_le32(at, u32(value))
      }
    }

    memory.append(bytes)
  }

  concat([header, "\n", memory])
}

pub fn Sketch.snapshot(self) -> Snapshot { snapshot_files.parse(@file()) }

pub fn Sketch.run(self, marked: u64) -> Run { Run { snapshot: @snapshot(), marked } }

// The globals, called "game", are at 0x100..0x200, and the heap is at 0x1000..0x2000.
pub fn small_game(words: [(u64, u64)]) -> Sketch {
  Sketch {
    ..Sketch(8).region(0x100, 0x100, "game").region(0x1000, 0x1000),
    words: Map.of_pairs(words),
  }
}

// Lists a set's slots in ascending order.
pub fn slots_in(set: SlotSet) -> List<Int> {
  var slots = List<Int>(), cursor = Cursor {}
  while set.next(edit cursor) is some(slot) { slots.push(slot) }
  slots
}
