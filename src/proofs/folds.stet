// Why folding loses no chain, and offers none that fails.
part of folds

// A chain either starts a fold, or is in the same one as the copy just below it.
proof fn chain_is_offered(chain: Chain, listed: [Chain], folds: [Fold], pointer_size: PointerSize) {
  require listed.has(chain)
  require every each in folds { each.ends_at_first_gap(listed, pointer_size) }
  require every other in listed {
    has_copy(listed, other, other.root - pointer_size.bytes)
      or any each in folds { each.first == other }
  }

  claim any each in folds { each.offers(chain, pointer_size) }
  decreases chain.root

  if has_copy(listed, chain, chain.root - pointer_size.bytes) {
    below = Chain { ..chain, root: chain.root - pointer_size.bytes }
    chain_is_offered(below, listed, folds, pointer_size)
  }
}

// If the listed chains work in a run, a timer can start from any pointer in a line's range.
pub proof fn any_pointer_in_a_range_works(listed: [Chain], run: Run, line: Fold, timer: Chain) {
  require every chain in listed { chain.reaches(run.snapshot, run.marked) }
  require fold(listed, run.snapshot.pointer_size).has(line)
  require are_copies(timer, line.first) and line.first.root <= timer.root <= line.last_root
  require run.snapshot.is_slot(timer.address_after(run.snapshot, 0))
  claim timer.reaches(run.snapshot, run.marked)

  last = Chain { ..timer, root: line.last_root }
  prove line.offers(line.first, run.snapshot.pointer_size)
    and line.offers(last, run.snapshot.pointer_size)
  chains.reaching_is_walking(line.first, run.snapshot, run.marked)
  chains.reaching_is_walking(last, run.snapshot, run.marked)

  // A chain that reads a pointer starts at an aligned address.
  prove if timer.offsets.size > 0 { line.first.goes_on(run.snapshot, 0) }

  // One that reads none has no copy that works.
  prove if timer.offsets.size == 0 { line.first.root == line.last_root }
  prove line.offers(timer, run.snapshot.pointer_size)
}
