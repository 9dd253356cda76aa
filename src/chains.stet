// What a chain is, and when it is valid. This is the plain definition, which the search's answers
// are checked against.
import ./hex
import ./snapshots { Snapshot }

must not panic

pub type Offset = Int where 0 <= it <= 0xffff_ffff

// A chain starts `root` bytes into the region of globals called `base`. For each offset, it reads
// the pointer that's there, and adds the offset to it.
pub data Chain { base: Text, root: Size, offsets: List<Offset> }

// One run of the game, and where the value was in it.
pub data Run { snapshot: Snapshot, marked: u64 }

// This is how a LiveSplit auto splitter declares a pointer path.
pub fn Chain.line(self) -> Text {
  var line = "\"{@base}\", {hex.format(u64(@root))}"
  for offset in @offsets { line.add(", {hex.format(u64(offset))}") }
  line
}

// Returns the address where the chain ends, or none if it breaks on the way.
pub fn Chain.follow(self, snapshot: Snapshot) -> u64? {
  globals = try snapshot.globals(@base)
  if @root >= globals.size() { return none }

  var address = globals.start + u64(@root)
  for offset in @offsets {
    pointer = try snapshot.pointer_at(address)
    address = try pointer.checked_add(u64(offset))
  }

  address
}

// Whether the chain reaches the marked address in every run.
pub fn Chain.is_stable(self, runs: [Run]) -> Bool {
  runs.all(run => @follow(run.snapshot) == run.marked)
}
