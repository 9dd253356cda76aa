// A shortcut for games that list their worst pointers first.
//
// A walk can only pass over chains that are worse than those on its list. If each chain that it
// meets is better than the last, it lists and drops them all, however many there are. So once it
// has dropped too many, it works out how good a chain has to be, by counting, and starts over with
// that ceiling.
part of search

// How many chains a walk may drop before that. In a random order, it drops about ln(N / max_chains)
// times `max_chains` of N chains. Counting wouldn't pay for those, or for a short list's few drops.
fn usual_patience(max_chains: Count) -> Count {
  max_chains.saturating_mul(8).saturating_add(100_000)
}

// A walk would run out of steps first.
const endless_patience = Int.max_value()

// Fills the shortlist with the best chains. Returns false if the steps ran out first.
fn Walk.find_best(edit self, globals: [Globals]) -> Bool {
  proved require @can_start(globals) and @shortlist.ceiling == beyond_any_sum
  claim @shortlist.room == old @shortlist.room
  claim every listed: Chain {
    if @shortlist.has(listed) { (old self).descent.fits(listed) }
  }

  // The ceiling never keeps a chain from a place on the list.
  claim every chain: Chain {
    if result
        and (old self).descent.wants(chain)
        and any each in globals { starts_in(chain, each, old @descent.runs) } {
      @shortlist.has_or_beats(chain)
    }
  }

  (room, steps) = (@shortlist.room, @descent.steps_left)
  match @try_all(globals) {
    :finished => return true
    :out_of_steps => return false
    :out_of_patience => {}
  }

  if @lowest_ceiling(globals) is some(ceiling) {
    @start_over(Shortlist(room, ceiling))
    if @try_all(globals) == :finished {
      if not @shortlist.is_full() { panic("the chains were miscounted") }
      return true
    }
  }

  // The first walk might have finished with the steps that all this took, so it gets them back. The
  // list is full at this depth, so no other needs them.
  @descent.steps_left = steps
  @start_over(Shortlist(room))
  @try_all(globals) == :finished
}

// Returns the lowest ceiling that has enough chains below it to fill the shortlist, or none if the
// steps run out. The list has to be full already.
fn Walk.lowest_ceiling(edit self, globals: [Globals]) -> Int? {
  proved require @descent.can_search(globals)
  claim @descent.has_same_task(old @descent)

  var too_low = 0, high_enough = @shortlist.cutoff() + 1
  while high_enough - too_low > 1 {
    ceiling = (too_low + high_enough) / 2
    @descent.start_over()
    is_high_enough = has_enough_below(edit @descent, globals, ceiling, @shortlist.room) catch _ {
      return none
    }

    if is_high_enough { high_enough = ceiling } else { too_low = ceiling }
  }

  high_enough
}

// After this, it may drop any number of chains.
fn Walk.start_over(edit self, take shortlist: Shortlist) {
  claim @descent.has_same_task(old @descent)
    and @path.is_empty()
    and identical(@shortlist, old shortlist)

  @descent.start_over()
  @shortlist = shortlist
  @patience = endless_patience
  @path.clear()
}
