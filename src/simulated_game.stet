// A small game to practice on. Its objects are linked in the same way in every run, but the seed
// decides where they are, and where its globals and its heap are loaded.
//
//   globals + 0x1a8 -> app + 0x10 ----> world + 0x38 -> stage, with the level at + 0x24
//   globals + 0x2c0 -> player + 0x18 -> world
//
// The rest is there to mislead a search: entities that point to the world, a web of assets, and a
// cache among the globals that has the stage in a different place from run to run.
import random
import ./hex

pub type CrowdSize = Int where 1 <= it <= 1_000_000_000

pub data Capture { file: List<u8>, level: u32, level_address: u64 }

// Objects are numbered. These come first, and then the crowd, where entities and assets alternate.
const app = 0
const world = 1
const stage = 2
const player = 3
const first_of_crowd = 4

const globals_size = 0x4000
const cache_entries = 64

type Memory {
  file: List<u8>,
  globals_at: Size,  // in the file, where the heap follows them
  heap_start: u64,
  heap_offsets: List<Int>,  // of each object
}

pub fn capture(seed: Int, crowd_size: CrowdSize) -> Capture {
  var luck = random.new(seed)
  var memory = allocate(first_of_crowd + crowd_size, edit luck)
  memory.link_objects(edit luck)
  memory.link_globals(edit luck)

  level = u32(1 + luck.below(8))
  memory.file.store_le32(memory.start_of(stage) + 0x24, level)
  Capture { level_address: memory.address_of(stage) + 0x24, level, file: take memory.file }
}

fn size_of(object: Int) -> Int { 0x40 + 0x10 * (object % 7) }

// Places the objects in a random order, each after a header such as an allocator's.
fn allocate(object_count: Size, edit luck: random.Rng) -> Memory {
  var order = List.filled_by(object_count, object => object)
  luck.shuffle(edit order)
  var heap_offsets = List.filled(object_count, 0), heap_size = 0
  for object in order {
    heap_offsets[object] = heap_size + 0x10
    heap_size += 0x10 + size_of(object)
  }

  globals_start = u64(0x5500_0000_0000 + luck.below(1 << 28) * 0x1000)
  heap_start = u64(0x7e00_0000_0000 + luck.below(1 << 28) * 0x1000)
  header = """
    snapshot 1
    pointer-size 8
    region {hex.format(globals_start)} {hex.format(globals_size)} game.exe
    region {hex.format(heap_start)} {hex.format(u64(heap_size))}
    """

  var file = concat([header, "\n\n"])
  globals_at = file.size
  file.grow_by(globals_size + heap_size, 0)
  Memory { file, globals_at, heap_start, heap_offsets }
}

fn Memory.start_of(self, object: Int) -> Int { @globals_at + globals_size + @heap_offsets[object] }

fn Memory.address_of(self, object: Int) -> u64 { @heap_start + u64(@heap_offsets[object]) }

fn Memory.point(edit self, at: Int, object: Int) { @file.store_le64(at, @address_of(object)) }

fn Memory.any_of_crowd(self, edit rng: random.Rng) -> Int {
  rng.between(first_of_crowd, @heap_offsets.size - 1)
}

// Assets have the even numbers.
fn Memory.any_asset(self, edit rng: random.Rng) -> Int { @any_of_crowd(edit rng) & ~1 }

fn Memory.link_objects(edit self, edit luck: random.Rng) {
  @point(@start_of(app) + 0x10, world)
  @point(@start_of(world) + 0x38, stage)
  @point(@start_of(player) + 0x18, world)

  var design = random.new(0)  // What this chooses is the same in every run.
  for object in first_of_crowd..@heap_offsets.size {
    start = @start_of(object)
    @file.store_le64(start, luck.next())
    @point(start + 0x08, @any_asset(edit design))
    if object % 2 == 0 {
      @point(start + 0x20, @any_asset(edit design))
      @point(start + 0x28, @any_asset(edit design))
    } else {
      @point(start + 0x18, world)
      @point(start + 0x30, @any_of_crowd(edit luck))
    }
  }
}

fn Memory.link_globals(edit self, edit luck: random.Rng) {
  @point(@globals_at + 0x1a8, app)
  @point(@globals_at + 0x2c0, player)

  cache_at = @globals_at + 0x800
  for entry in 0..cache_entries { @point(cache_at + 8 * entry, @any_asset(edit luck)) }
  @point(cache_at + 8 * luck.below(cache_entries), stage)

  var design = random.new(1)
  for offset in 0x1000..globals_size by 8 { @point(@globals_at + offset, @any_asset(edit design)) }
}
