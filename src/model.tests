// A slow model of `find` and `check`, and random games to try it on. It reads sketches and not
// snapshots, and searches forward with no index, so it shares no code with the real thing.
import random
import ./chains { Chain }
import ./sketches { Area, Sketch }

pub data Sample { sketch: Sketch, marked: u64 }

fn Sample.has(self, address: i128) -> Bool {
  @sketch.areas.any(area => area.start <= address < i128(area.start) + area.size)
}

// An area's base is in the module line for its name. If there's none, it's the area's own start.
fn Sample.base_of(self, area: Area) -> u64 { @sketch.bases.get(area.name) else area.start }

pub fn Sample.is_reached_by(self, chain: Chain) -> Bool {
  area = @sketch.areas.first_where(each => {
    each.name == chain.module_name
      and 0 <= i128(@base_of(each)) + chain.root - each.start < each.size
  }) else return false

  var address = i128(@base_of(area)) + chain.root
  for offset in chain.offsets {
    if not @has(address) { return false }
    pointer = @sketch.words.get(u64(address)) else return false
    if pointer == 0 or not @has(pointer) { return false }
    address = i128(pointer) + offset
  }

  address == @marked
}

// Adds every way to go on from `chain`, which ends by reading the word at `address`.
fn Sample.extend(
  self,
  chain: Chain,
  address: u64,
  max_depth: Int,
  max_offset: Int,
  edit candidates: List<Chain>,
) {
  if chain.offsets.size == max_depth { return }
  pointer = @sketch.words.get(address) else return
  if 0 <= i128(@marked) - pointer <= max_offset {
    candidates.push(Chain { ..chain, offsets: chain.offsets + [Int(@marked - pointer)] })
  }

  for next, _ in @sketch.words {
    if 0 <= i128(next) - pointer <= max_offset {
      longer = Chain { ..chain, offsets: chain.offsets + [Int(next - pointer)] }
      @extend(longer, next, max_depth, max_offset, edit candidates)
    }
  }
}

// Returns every chain within the limits that works in all the samples, best first.
pub fn all_chains(samples: [Sample], max_depth: Int, max_offset: Int) -> List<Chain> {
  first = samples[0]
  var candidates = List<Chain>()
  for area in first.sketch.areas {
    if area.name.is_empty() { continue }
    for address in first.sketch.words.keys() + [first.marked] {
      if not (area.start <= address < area.start + area.size) { continue }
      chain = Chain {
        module_name: area.name,
        root: Int(address - first.base_of(area)),
        offsets: [],
      }

      candidates.push_unique(chain)
      if first.sketch.words.has(address) {
        first.extend(chain, address, max_depth, max_offset, edit candidates)
      }
    }
  }

  in_order(candidates.filter(chain => samples.all(sample => sample.is_reached_by(chain))))
}

fn in_order(take unsorted: List<Chain>) -> List<Chain> {
  var chains = unsorted
  chains.sort_by(chain => {
    (chain.offsets.size, chain.offsets.sum(), chain.module_name, chain.root, chain.offsets)
  })

  chains.dedup()
  chains
}

// What --fold prints for these chains. Each joins the line of a copy that it's next to, if any.
pub fn folded(chains: [Chain], pointer_bytes: u64) -> Text {
  var lines = List<List<Chain>>()
  for chain in chains {
    found = lines.find_where(line => {
      line.any(other => chain == Chain { ..other, root: other.root + Int(pointer_bytes) })
    })

    if found is some(index) { lines[index].push(chain) } else { lines.push([chain]) }
  }

  lines.map(copies => line_of(copies)).join("")
}

fn line_of(copies: [Chain]) -> Text {
  roots = copies.map(chain => chain.root).sorted()
  var line = "\"{copies[0].module_name}\", 0x{roots[0].hex(1)}"
  if roots.size > 1 { line.add("..0x{roots[roots.size - 1].hex(1)}") }
  for offset in copies[0].offsets { line.add(", 0x{offset.hex(1)}") }
  "{line}\n"
}

type Fate = ends(i128) | breaks(Text)

fn Sample.fate_of(self, chain: Chain) -> Fate {
  named = @sketch.areas.filter(area => area.name == chain.module_name)
  if named.is_empty() { return :breaks("no region has its name") }
  var address = i128(@base_of(named[0])) + chain.root
  if not named.any(area => 0 <= address - area.start < area.size) {
    return :breaks("it starts outside its module")
  }

  for i, offset in chain.offsets {
    pointer = "pointer {i + 1} at 0x{u64(address).hex(1)}"
    word = @sketch.words.get(u64(address)) else 0
    if address % @sketch.pointer_bytes != 0 { return :breaks("{pointer} is unaligned") }
    if not @has(address) { return :breaks("{pointer} wasn't captured") }
    if word == 0 { return :breaks("{pointer} is null") }
    if not @has(word) { return :breaks("{pointer} points outside captured memory") }
    address = i128(word) + offset
    if address > 0xffff_ffff_ffff_ffff { return :breaks("offset {i + 1} overflows") }
  }

  :ends(address)
}

// What `check --explain` prints: the chains that work, and then the comments.
pub fn checked(listed: [Chain], samples: [Sample]) -> (Text, Text) {
  var working = "", comments = ""
  for chain in in_order(listed) {
    index = samples.find_where(sample => not sample.is_reached_by(chain)) else {
      working.add("{chain.line()}\n")
      continue
    }

    reason: Text = match samples[index].fate_of(chain) {
      :ends(address) => "it ends at 0x{u64(address).hex(1)}"
      :breaks(why) => why
    }

    comments.add("# {chain.line()} fails in snapshot {index + 1}: {reason}\n")
  }

  (working, comments)
}

// What `check` says of this sample on standard error, after its file's name.
pub fn Sample.tally(self, listed: [Chain]) -> Text {
  chains = in_order(listed)
  ends = chains.filter_map(chain => if @fate_of(chain) is :ends(end) { u64(end) } else { none })
  working = ends.count(end => end == @marked)
  summary = "{working} of {chains.size} chains work"
  if working > 0 or Set.of(ends).size == ends.size { return summary }
  commonest = ends.sorted_by(end => (-ends.count(other => other == end), end))[0]
  "{summary}; the commonest end is 0x{commonest.hex(1)}, for {ends.count(end => end == commonest)}"
}

// Returns a shuffled list of chains that work in one of the samples, and of slips from those.
pub fn any_list(samples: [Sample], edit rng: random.Rng) -> List<Chain> {
  var listed = samples.flat_map(sample => all_chains([sample], 3, 200).first_items(12))
  for _ in 0..listed.size {
    var chain = listed[rng.below(listed.size)]
    match rng.below(5) {
      0 => chain.module_name = ["game", "engine", "Game"][rng.below(3)]
      1 => chain.root += rng.below(40)
      2 => chain.offsets.insert(rng.below(chain.offsets.size + 1), 4 * rng.below(100))
      3 => chain.offsets.insert(0, 0xffff_ffff - rng.below(8))
      else => _ = chain.offsets.pop()
    }

    listed.push(chain)
  }

  rng.shuffle(edit listed)
  listed
}

// A place in one of a game's objects. The first two objects are its globals.
data Place { object: Int, offset: Int }

type Game { pointer_bytes: Int, sizes: List<Int>, links: List<(Place, Place)>, value: Place }

fn Game.any_field(self, edit rng: random.Rng) -> Place {
  object = rng.below(@sizes.size)
  Place { object, offset: rng.below(@sizes[object] / @pointer_bytes) * @pointer_bytes }
}

fn Game.any_byte(self, edit rng: random.Rng) -> Place {
  object = rng.below(@sizes.size)
  Place { object, offset: rng.below(@sizes[object]) }
}

fn any_game(edit rng: random.Rng) -> Game {
  pointer_bytes = if rng.chance(0.5) { 4 } else { 8 }

  // Some objects are longer than the 64 slots that the search tests at once.
  sizes = List.filled_by(3 + rng.below(4), _ => {
    pointer_bytes * (1 + rng.below(if rng.chance(0.3) { 150 } else { 6 }))
  })

  var game = Game { pointer_bytes, sizes, links: [], value: Place { object: 0, offset: 0 } }
  game.value = game.any_byte(edit rng)
  for _ in 0..8 + rng.below(16) {
    to = game.any_byte(edit rng)
    game.links.push(
      (game.any_field(edit rng), if rng.chance(0.8) { Place { ..to, offset: 0 } } else { to })
    )
  }

  game
}

// Lays the objects out in a new order. Each gets a region, which may touch the one before, or joins
// that one. A few pointers are then spoiled, and in a rare run one of the globals is missing.
fn Game.any_run(self, edit rng: random.Rng) -> Sample {
  var order = List.filled_by(@sizes.size, object => object)
  rng.shuffle(edit order)
  names = ["game", if rng.chance(0.9) { "engine" } else { "" }]

  var next: u64 = if @pointer_bytes == 8 and rng.chance(0.3) { 0xffff_8000_0000_0000 } else { 0 }
  var areas = List<Area>(), starts = List.filled(@sizes.size, u64(0))
  for object in order {
    name = names.get(object) else ""
    size = u64(@sizes[object])
    if name.is_empty() and not areas.is_empty() and rng.chance(0.5) {
      areas[areas.size - 1].size += size
    } else {
      next += u64(@pointer_bytes * rng.below(3) * rng.below(10))
      areas.push(Area { start: next, size, name })
    }

    starts[object] = next
    next += size
  }

  var words = Map<u64, u64>()
  for (from, to) in @links {
    slip = if rng.chance(0.1) { rng.below(24) } else { 0 }
    words[starts[from.object] + u64(from.offset)] = starts[to.object] + u64(to.offset + slip)
  }

  Sample {
    sketch: Sketch { areas, words, pointer_bytes: u64(@pointer_bytes) },
    marked: starts[@value.object] + u64(@value.offset),
  }
}

// Returns runs of one random game.
pub fn any_samples(edit rng: random.Rng, count: Size) -> List<Sample> {
  game = any_game(edit rng)
  List.filled_by(count, _ => game.any_run(edit rng))
}

// Gives most names a module line, and cuts their areas into pieces. A piece may lose its name, go
// to a module whose regions alternate with the others', or not be captured at all.
fn Sample.cut_up(self, edit rng: random.Rng) -> Sample {
  step = @sketch.pointer_bytes
  var areas = List<Area>(), bases = Map<Text, u64>()
  for area in @sketch.areas {
    if area.name.is_empty() or rng.chance(0.2) {
      areas.push(area)
      continue
    }

    bases[area.name] = area.start
    var start = area.start
    end = area.start + area.size
    while start < end {
      size = step * u64(1 + rng.below(Int((end - start) / step)))
      must_stay = start + size == end or start <= @marked < start + size
      if start + size == end or rng.chance(0.7) {
        areas.push(Area { start, size, name: area.name })
      } else if rng.chance(0.3) {
        bases["extra"] = @sketch.areas[0].start
        areas.push(Area { start, size, name: "extra" })
      } else if must_stay or rng.chance(0.5) {
        areas.push(Area { start, size })
      }

      start += size
    }
  }

  Sample { ..self, sketch: Sketch { ..@sketch, areas, bases } }
}

// Returns the same runs, with their modules cut differently in each.
pub fn cut_up(samples: [Sample], edit rng: random.Rng) -> List<Sample> {
  samples.map(sample => sample.cut_up(edit rng))
}

// Returns runs of a game whose objects are in layers, and point to those in the next. Its best
// chains are deep, and meet at the same objects, which is what the search's memo has to get right.
pub fn any_layered_samples(edit rng: random.Rng, count: Size) -> List<Sample> {
  width = 2 + rng.below(2)
  layer_count = 4 + rng.below(2)
  object_count = width * layer_count + 1
  var game = Game {
    pointer_bytes: 8,
    sizes: List.filled(object_count, 0x80),
    links: [],
    value: Place { object: object_count - 1, offset: 0 },
  }

  for object in 0..object_count - 1 {
    next_layer = (object / width + 1) * width
    for _ in 0..1 + rng.below(3) {
      to = Place { object: min(next_layer + rng.below(width), object_count - 1), offset: 0 }
      game.links.push((Place { object, offset: 8 * rng.below(8) }, to))
    }
  }

  List.filled_by(count, _ => game.any_run(edit rng))
}

// Returns runs of a random game whose globals have arrays of pointers to one object. An array may
// skip every other slot, and each run spoils a few of its pointers.
pub fn any_samples_with_arrays(edit rng: random.Rng, count: Size) -> List<Sample> {
  var game = any_game(edit rng)
  for object in 0..2 {
    to = Place { object: game.value.object, offset: 0 }
    stride = game.pointer_bytes * if rng.chance(0.2) { 2 } else { 1 }
    for _ in 0..2 + rng.below(7) {
      game.links.push((Place { object, offset: game.sizes[object] }, to))
      game.sizes[object] += stride
    }
  }

  List.filled_by(count, _ => game.any_run(edit rng))
}

// Returns runs of a random game whose objects are megabytes long, as a real game's regions are.
pub fn any_large_samples(edit rng: random.Rng, count: Size) -> List<Sample> {
  var game = any_game(edit rng)
  scale = 1000 + rng.below(2000)
  game.sizes = game.sizes.map(size => size * scale)
  for edit link in game.links { link.0.offset *= scale }
  List.filled_by(count, _ => game.any_run(edit rng))
}
