// Chains with the same name and offsets are copies, and those from adjacent pointers fold into one.
//
// A range says that any pointer in it will do, so it never spans one whose chain isn't listed.
import ./chains { Chain, Offset }
import ./hex
import ./snapshots { PointerSize }

must not panic

// The copies of `first` from each pointer up to `last_root`, which is its own root if it's alone.
pub data Fold { first: read Chain, last_root: Size }

pub fn Fold.line(self) -> Text {
  if @last_root == @first.root { return @first.line() }
  @first.line_from("{hex.format(u64(@first.root))}..{hex.format(u64(@last_root))}")
}

// Each fold stands where its lowest copy did, which is also its first if the chains are best first.
pub fn fold(listed: [Chain], pointer_size: PointerSize) -> List<Fold> {
  step = pointer_size.bytes
  var keys = Set<(Str, Int, [Offset])>()
  for chain in listed { keys.put(copy_at(chain, chain.root)) }

  var folds = List<Fold>()
  for first in listed {
    if keys.has(copy_at(first, first.root - step)) { continue }
    var last_root = first.root
    while Size.of(last_root + step) is some(next) and keys.has(copy_at(first, next)) {
      last_root = next
    }

    folds.push(Fold { first, last_root })
  }

  folds
}

// The chain with another first number. It borrows the rest, since a list may take gigabytes.
fn copy_at(chain: Chain, root: Int) -> (Str, Int, [Offset]) { (chain.base, root, chain.offsets) }
