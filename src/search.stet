// Finds the best chains that work in every run.
//
// It takes one depth at a time. First it searches backward in each snapshot, for the slots that are
// that many pointers from the value. Then it starts at the globals that all of those searches
// reached, and walks down their trails in step, taking only the offsets that they all share.
import ./chains { Chain, Offset, Run, is_best_first }
import ./memos { CountMemo, Memo }
import ./shortlists { Shortlist, beyond_any_sum }
import ./spans { Span }
import ./sweeps { Bit }
import ./trails { Trail }

part descent, walk, counter, ceilings, proofs/search, proofs/descent, proofs/walk

pub type Depth = Int where 0 <= it <= 255
pub type Count = Int where it >= 1

// A step is to test one block of slots, or to follow one pointer, in all the runs.
pub data Limits { max_depth: Depth, max_offset: Offset, max_chains: Count, max_steps: Count }

pub spec fn Limits.allow(self, chain: Chain) -> Bool {
  chain.offsets.size <= @max_depth and chain.has_offsets_up_to(@max_offset)
}

pub type Ending =
  | complete          // There are no other chains within the limits on depth and offset.
  | enough_found      // These are the best chains, and there may be others.
  | cut_short(Depth)  // The steps ran out at this depth, so only the shallower ones are complete.

pub data Findings { chains: List<Chain>, ending: Ending }

// Whether this is one of the chains that the user is asking for.
pub spec fn is_answer(chain: Chain, runs: [Run], limits: Limits) -> Bool {
  limits.allow(chain) and every run in runs { chain.reaches(run.snapshot, run.marked) }
}

// Whether the chain is listed, or else the ending gives the reason that it isn't.
pub spec fn Findings.account_for(self, chain: Chain) -> Bool {
  @chains.has(chain) or match @ending {
    :complete => false
    :enough_found => every listed in @chains { listed.comes_before(chain) }
    :cut_short(depth) => chain.offsets.size >= depth
  }
}

pub fn can_be_compared(runs: [Run]) -> Bool {
  runs.size > 0 and runs.all(run => {
    run.snapshot.pointer_size == runs[0].snapshot.pointer_size
      and run.snapshot.is_captured(run.marked)
  })
}

pub fn find(runs: [Run], limits: Limits) -> Findings {
  require can_be_compared(runs)
  proved require can_be_compared(runs)
  claim every chain in result.chains {
    every run in runs { chain.reaches(run.snapshot, run.marked) }
  }

  claim is_best_first(result.chains) and result.chains.size <= limits.max_chains
  claim every chain in result.chains { limits.allow(chain) }

  // No chain is listed twice, or after a longer one.
  claim every j in 0..result.chains.size {
    every i in 0..j {
      result.chains[i] != result.chains[j]
        and result.chains[i].offsets.size <= result.chains[j].offsets.size
    }
  }

  // No chain is missed unless the ending says why.
  claim every chain: Chain {
    if is_answer(chain, runs, limits) { result.account_for(chain) }
  }

  claim if result.ending is :enough_found { result.chains.size == limits.max_chains }

  findings = propose(runs, limits, usual_patience(limits.max_chains))
  prove every chain: Chain {
    if is_answer(chain, runs, limits) { chain.walks_in_all(runs) }
  } by {
    prove every run in runs { chain.walks_to(run.snapshot, run.marked) } by {
      chains.reaching_is_walking(chain, run.snapshot, run.marked)
    }
  }

  if not findings.chains.all(chain => chain.is_stable(runs)) {
    panic("the search found a chain that doesn't work")
  }

  findings
}

// This is the fast search. It's proved to miss nothing, but not that what it finds works, so `find`
// checks each chain that it comes up with.
fn propose(runs: [Run], limits: Limits, patience: Count) -> Findings {
  proved require can_be_compared(runs)
  claim is_best_first(result.chains) and result.chains.size <= limits.max_chains
  claim every chain in result.chains { limits.allow(chain) }
  claim every chain: Chain {
    if limits.allow(chain) and chain.walks_in_all(runs) { result.account_for(chain) }
  }

  claim if result.ending is :enough_found { result.chains.size == limits.max_chains }

  globals = shared_globals(runs)
  var trails = runs.map(run => Trail(run, limits.max_offset))
  var chains = chains_without_pointers(runs), steps_left = Int(limits.max_steps)
  for depth in 1..limits.max_depth + 1 {
    invariant is_best_first(chains) and chains.size <= limits.max_chains
    invariant every chain in chains { chain.offsets.size < depth and limits.allow(chain) }
    invariant are_whole(trails, runs, limits.max_offset, depth - 1)
    invariant has_all_below(chains, depth, runs, limits)

    if chains.size >= limits.max_chains { break }
    trails.parallel_each((i, edit trail) => trail.deepen(runs[i]))

    // Each trail has gained a whole level. Without this step, the proof needs a long search.
    prove are_whole(trails, runs, limits.max_offset, depth)
    if trails.any(trail => trail.level(depth).is_empty()) {
      // A deeper chain would need a slot in that level, so none is missed.
      proof none_is_this_deep(trails, runs, limits.max_offset, depth)
      break
    }

    shortlist = Shortlist(limits.max_chains - chains.size)
    descent = Descent(runs, trails, depth, limits.max_offset, steps_left)
    var walk = Walk { descent, shortlist, patience }
    is_finished = walk.find_best(globals)
    steps_left = walk.descent.steps_left
    chains.append(walk.shortlist.best_first())
    if not is_finished { return Findings { chains, ending: :cut_short(depth) } }
  }

  Findings {
    chains,
    ending: if chains.size >= limits.max_chains { :enough_found } else { :complete },
  }
}

// A module that every snapshot has: its base in each, and the parts of it that they all captured.
type Globals { name: Text, bases: List<u64>, spans: List<Span> }
  claim spans.are_ascending(@spans)

// They're sorted by name, so that the order of the snapshots can't affect the answer.
fn shared_globals(runs: [Run]) -> List<Globals> {
  claim every chain: Chain {
    if chain.walks_in_all(runs) {
      any globals in result { starts_in(chain, globals, runs) }
    }
  }

  claim are_in_order(result) and every globals in result { globals.bases.size == runs.size }

  names = runs[0].snapshot.names().sorted()
  prove every j in 0..names.size {
    every i in 0..j { names[i] < names[j] }
  }

  var shared = List<Globals>()
  for done, name in names {
    invariant are_in_order(shared) and every globals in shared { globals.bases.size == runs.size }
    invariant every globals in shared {
      any i in 0..done { globals.name == names[i] }
    }

    invariant every chain: Chain {
      if chain.walks_in_all(runs) and names[..done].has(chain.module_name) {
        any globals in shared { starts_in(chain, globals, runs) }
      }
    }

    if globals_named(runs, name) is some(globals) { shared.push(globals) }
  }

  shared
}

// Returns none if some snapshot has no region with this name.
fn globals_named(runs: [Run], name: Text) -> Globals? {
  claim if result is some(globals) { globals.name == name and globals.bases.size == runs.size }
  claim every chain: Chain {
    if chain.walks_in_all(runs) and chain.module_name == name {
      result is some(globals) and starts_in(chain, globals, runs)
    }
  }

  first = try runs[0].snapshot.module_named(name)
  var bases = List.filled(runs.size, first.base), shared = first.spans
  for i in 1..runs.size {
    module = try runs[i].snapshot.module_named(name)
    bases[i] = module.base
    if module.spans != shared { shared = spans.overlap(shared, module.spans) }
  }

  Globals { name, bases, spans: shared }
}

// If the value is itself a global, that's the one chain of depth 0.
fn chains_without_pointers(runs: [Run]) -> List<Chain> {
  claim result.size <= 1 and every chain in result { chain.offsets.size == 0 }
  claim every chain: Chain {
    if chain.offsets.size == 0 and chain.walks_in_all(runs) { result.has(chain) }
  }

  first = runs[0]
  region = first.snapshot.regions[first.snapshot.region_from(first.marked)]
  module_name = region.name else return []
  module = first.snapshot.module_named(module_name) else panic("a named region has no module")
  chain = Chain { module_name, root: Int(first.marked - module.base), offsets: [] }
  if chain.is_stable(runs) { [chain] } else { [] }
}

// A chain that one snapshot rejects is never found, whichever snapshots come with it.
pub proof fn rejected_chains_stay_rejected(chain: Chain, run: Run, runs: [Run], limits: Limits) {
  require can_be_compared(runs), any each in runs { identical(each, run) }
  require not chain.reaches(run.snapshot, run.marked)
  claim if find(runs, limits) returns findings { not findings.chains.has(chain) }
}

// What a complete search didn't find is never found with more snapshots, in whatever order.
pub proof fn more_snapshots_add_no_chain(some_runs: [Run], more_runs: [Run], limits: Limits) {
  require can_be_compared(some_runs), can_be_compared(more_runs)
  require every run in some_runs {
    any each in more_runs { identical(each, run) }
  }

  claim if find(some_runs, limits) returns before and find(more_runs, limits) returns after {
    before.ending != :complete or every chain in after.chains { before.chains.has(chain) }
  }
}
