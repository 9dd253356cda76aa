// Chains with the same name and offsets are copies, and those from adjacent pointers fold into one.
//
// A range says that any pointer in it will do, so it never spans one whose chain isn't listed.
import ./chains { Chain, Offset, Run }
import ./hex
import ./snapshots { PointerSize }

part proofs/folds

must not panic

// The copies of `first` from each pointer up to `last_root`, which is its own root if it's alone.
pub data Fold { first: read Chain, last_root: Size }

pub fn Fold.line(self) -> Text {
  if @last_root == @first.root { return @first.line() }
  @first.line_from("{hex.format(u64(@first.root))}..{hex.format(u64(@last_root))}")
}

// Whether the chain is one that its line stands for.
pub spec fn Fold.offers(self, chain: Chain, pointer_size: PointerSize) -> Bool {
  are_copies(chain, @first)
    and @first.root <= chain.root <= @last_root
    and (chain.root - @first.root) % pointer_size.bytes == 0
}

spec fn are_copies(a: Chain, b: Chain) -> Bool {
  a.module_name == b.module_name and a.offsets == b.offsets
}

spec fn has_copy(listed: [Chain], chain: Chain, root: Int) -> Bool {
  any other in listed { are_copies(other, chain) and other.root == root }
}

// Whether it has a listed copy at each pointer up to its last, and none at the next.
spec fn Fold.ends_at_first_gap(self, listed: [Chain], pointer_size: PointerSize) -> Bool {
  @first.root <= @last_root
    and (@last_root - @first.root) % pointer_size.bytes == 0
    and (every chain: Chain {
      if @offers(chain, pointer_size) { listed.has(chain) }
    })
    and not has_copy(listed, @first, @last_root + pointer_size.bytes)
}

// Each fold stands where its lowest copy did, which is also its first if the chains are best first.
pub fn fold(listed: [Chain], pointer_size: PointerSize) -> List<Fold> {
  // No chain is lost, and no range offers one that wasn't listed.
  claim every chain: Chain {
    listed.has(chain) == any each in result { each.offers(chain, pointer_size) }
  }

  // A line starts at each chain that has no copy just below it, and ends at the first gap.
  claim result.map(each => each.first)
    == listed.filter(chain => not has_copy(listed, chain, chain.root - pointer_size.bytes))
  claim every each in result { each.ends_at_first_gap(listed, pointer_size) }

  step = pointer_size.bytes
  var keys = Set<(Str, Int, [Offset])>()
  for chain in listed { keys.put(copy_at(chain, chain.root)) }

  prove every chain: Chain {
    every root: Int {
      keys.has(copy_at(chain, root)) == has_copy(listed, chain, root)
    }
  }

  var folds = List<Fold>()
  for done, first in listed {
    invariant every each in folds { each.ends_at_first_gap(listed, pointer_size) }
    invariant folds.map(each => each.first) == listed[..done].filter(
      chain => not has_copy(listed, chain, chain.root - pointer_size.bytes)
    )
    invariant every chain in listed[..done] {
      has_copy(listed, chain, chain.root - step) or any each in folds { each.first == chain }
    }

    if keys.has(copy_at(first, first.root - step)) { continue }
    var last_root = first.root
    while Size.of(last_root + step) is some(next) and keys.has(copy_at(first, next)) {
      invariant first.root <= last_root and (last_root - first.root) % step == 0
      invariant every chain: Chain {
        if Fold { first, last_root }.offers(chain, pointer_size) { listed.has(chain) }
      }

      last_root = next
    }

    folds.push(Fold { first, last_root })
  }

  prove every chain in listed {
    any each in folds { each.offers(chain, pointer_size) }
  } by {
    chain_is_offered(chain, listed, folds, pointer_size)
  }

  folds
}

// The chain with another first number. It borrows the rest, since a list may take gigabytes.
fn copy_at(chain: Chain, root: Int) -> (Str, Int, [Offset]) {
  (chain.module_name, root, chain.offsets)
}
