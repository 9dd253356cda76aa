// Judges a list of chains by one snapshot at a time, so that none has to be kept.
import ./chains { Chain, Outcome, Run, is_best_first }
import ./snapshots { PointerSize, Snapshot }

must not panic

// The first snapshot that a chain fails in, counting from 1, and what became of the chain there.
pub data Rejection { snapshot_number: Int, outcome: Outcome }

// An address, and how many chains end there.
pub data End { address: u64, count: Int }

// How the whole list fared in one snapshot. If no chain works, the commonest end is a hint at
// the address that the user meant.
pub data Tally { working: Int, commonest_end: End? }

// There's a place in `rejections` for each chain, and a tally for each run that has judged them.
// The runs themselves are only there for the claims, and take no memory.
pub type Checklist {
  pub readonly chains: List<Chain>,
  pub readonly rejections: List<Rejection?>,
  pub readonly tallies: List<Tally>,
  pub readonly pointer_size: PointerSize,
  pub readonly runs: ProofOnly<List<Run>>,
} where rejections.size == chains.size
  claim is_best_first(@chains) and @tallies.size == @runs.size
  claim every run in @runs { run.snapshot.pointer_size == @pointer_size }
  claim every i in 0..@chains.size { is_verdict(@rejections[i], @chains[i], @runs) }
  claim every i in 0..@runs.size { @tallies[i].is_true_of(@chains, @runs[i]) }

spec fn works_in(chain: Chain, runs: [Run]) -> Bool {
  every run in runs { chain.reaches(run.snapshot, run.marked) }
}

// Whether the chain works in all the runs, or else first fails where and how its rejection says.
spec fn is_verdict(rejection: Rejection?, chain: Chain, runs: [Run]) -> Bool {
  Rejection { snapshot_number, outcome } = rejection else return works_in(chain, runs)
  runs.get(snapshot_number - 1) is some(run)
    and works_in(chain, runs[..snapshot_number - 1])
    and not chain.reaches(run.snapshot, run.marked)
    and chain.has_outcome(run.snapshot, outcome)
}

spec fn Tally.is_true_of(self, listed: [Chain], run: Run) -> Bool {
  if @working != count_reaching(listed, run.snapshot, run.marked) { return false }
  end = @commonest_end
    else return @working > 0
      or every address: u64 { count_reaching(listed, run.snapshot, address) <= 1 }

  @working == 0
    and end.count >= 2
    and end.count == count_reaching(listed, run.snapshot, end.address)
    and every other: u64 {
      count_reaching(listed, run.snapshot, other) < end.count
        or (count_reaching(listed, run.snapshot, other) == end.count and other >= end.address)
    }
}

spec fn count_reaching(listed: [Chain], snapshot: Snapshot, address: u64) -> Int {
  listed.count(chain => chain.reaches(snapshot, address))
}

// Judges the chains by a first run, whose pointer size the others have to share.
pub fn Checklist.new(take chains: List<Chain>, first: Run) -> Checklist {
  proved require is_best_first(chains)
  claim result.chains == old chains and identical(result.runs, [first])

  var checklist = Checklist {
    rejections: chains.map(_ => none),
    chains,
    tallies: [],
    pointer_size: first.snapshot.pointer_size,
    runs: proof_only([]),
  }

  checklist.judge(first)
  checklist
}

pub fn Checklist.judge(edit self, run: Run) {
  proved require run.snapshot.pointer_size == @pointer_size
  claim @chains == old @chains and identical(@runs, old @runs + [run])

  // A snapshot never brings a chain back, or changes the reason that it was rejected for.
  claim every i, rejection in old @rejections { rejection is none or @rejections[i] == rejection }

  // Chains that are already rejected are followed too, since a tally is of the whole list.
  outcomes = follow_all(@chains, run.snapshot)
  @tallies.push(tally(outcomes, run.marked))
  @runs = proof_only(@runs + [run])
  for i, outcome in outcomes {
    if @rejections[i] is none and outcome != :ends_at(run.marked) {
      @rejections[i] = Rejection { snapshot_number: @tallies.size, outcome }
    }
  }
}

// The chains that work in every run so far, in the list's order.
pub fn Checklist.kept(self) -> List<Chain> {
  claim is_best_first(result)
  claim every chain: Chain {
    result.has(chain)
      == (@chains.has(chain) and every run in @runs { chain.reaches(run.snapshot, run.marked) })
  }

  var kept = List<Chain>()
  for i, chain in @chains {
    invariant every each: Chain {
      kept.has(each) == (@chains[..i].has(each) and works_in(each, @runs))
    }

    if @rejections[i] is none { kept.push(chain) }
  }

  kept
}

// Most of the time goes to waiting for memory, so all the cores share it.
fn follow_all(chains: [Chain], snapshot: Snapshot) -> List<Outcome> {
  claim result.size == chains.size
  claim every i in 0..chains.size {
    chains[i].has_outcome(snapshot, result[i]) and every end: u64 {
      (result[i] == :ends_at(end)) == chains[i].reaches(snapshot, end)
    }
  }

  claim every end: u64 {
    count_at(result, end) == count_reaching(chains, snapshot, end)
  }

  var outcomes = List.filled(chains.size, Outcome.unknown_name)
  outcomes.parallel_each((i, edit outcome) => outcome = chains[i].follow(snapshot))
  outcomes
}

fn tally(outcomes: [Outcome], marked: u64) -> Tally {
  working = outcomes.count(outcome => outcome == :ends_at(marked))
  Tally { working, commonest_end: if working == 0 { commonest_end(outcomes) } else { none } }
}

spec fn count_at(outcomes: [Outcome], address: u64) -> Int {
  outcomes.count(outcome => outcome == :ends_at(address))
}

// Returns none unless two chains agree. A tie goes to the lowest address.
fn commonest_end(outcomes: [Outcome]) -> End? {
  claim if result is none {
    every address: u64 { count_at(outcomes, address) <= 1 }
  }

  claim if result is some(end) {
    end.count >= 2 and end.count == count_at(outcomes, end.address) and every other: u64 {
      count_at(outcomes, other) < end.count
        or (count_at(outcomes, other) == end.count and other >= end.address)
    }
  }

  var counts = Map<u64, Int>()
  for done, outcome in outcomes {
    invariant every end: u64 { (counts.get(end) else 0) == count_at(outcomes[..done], end) }

    if outcome is :ends_at(address) { counts.increment(address) }
  }

  commonest = try counts.entry_list().min_by(entry => (-i128(entry.value), entry.key))
  if commonest.value < 2 { return none }
  End { address: commonest.key, count: commonest.value }
}
