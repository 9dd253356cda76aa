// Judges a list of chains by one snapshot at a time, so that none has to be kept.
import ./chains { Chain, Outcome, Run }
import ./snapshots { Snapshot }

must not panic

// The first snapshot that a chain fails in, counting from 1, and what became of the chain there.
pub data Rejection { snapshot: Int, outcome: Outcome }

// An address, and how many chains end there.
pub data End { address: u64, count: Int }

// How the whole list fared in one snapshot. If no chain works, the commonest end is a good guess at
// the address that the user meant.
pub data Tally { working: Int, commonest_end: End? }

// There's a place in `rejections` for each chain, and a tally for each run.
pub type Checklist {
  pub readonly chains: List<Chain>,
  pub readonly rejections: List<Rejection?>,
  pub readonly tallies: List<Tally>,
} where rejections.size == chains.size

pub fn Checklist.new(take chains: List<Chain>) -> Checklist {
  Checklist { rejections: chains.map(_ => none), chains, tallies: [] }
}

pub fn Checklist.judge(edit self, run: Run) {
  // Chains that are already rejected are followed too, since a tally is of the whole list.
  outcomes = follow_all(@chains, run.snapshot)
  @tallies.push(tally(outcomes, run.marked))
  for i, outcome in outcomes {
    if @rejections[i] is none and outcome != :ends_at(run.marked) {
      @rejections[i] = Rejection { snapshot: @tallies.size, outcome }
    }
  }
}

// The chains that work in every run so far, in the list's order.
pub fn Checklist.kept(self) -> List<Chain> {
  var kept = List<Chain>()
  for i, chain in @chains {
    if @rejections[i] is none { kept.push(chain) }
  }

  kept
}

// Most of the time goes to waiting for memory, so all the cores share it.
fn follow_all(chains: [Chain], snapshot: Snapshot) -> List<Outcome> {
  var outcomes = List.filled(chains.size, Outcome.unknown_name)
  outcomes.parallel_each((i, edit outcome) => outcome = chains[i].follow(snapshot))
  outcomes
}

fn tally(outcomes: [Outcome], marked: u64) -> Tally {
  working = outcomes.count(outcome => outcome == :ends_at(marked))
  Tally { working, commonest_end: if working == 0 { commonest_end(outcomes) } else { none } }
}

// A tie goes to the lowest address.
fn commonest_end(outcomes: [Outcome]) -> End? {
  var counts = Map<u64, Int>()
  for outcome in outcomes {
    if outcome is :ends_at(address) { counts.increment(address) }
  }

  var commonest: End? = none
  for address, count in counts {
    if commonest is some(best) and (count, best.address) <= (best.count, address) { continue }
    commonest = End { address, count }
  }

  commonest
}
