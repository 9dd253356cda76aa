// What holds from one run of the command to the next.
part of main

// What a complete search found, checked against more snapshots, is what a complete search of them
// all would find.
pub proof fn checking_is_as_good_as_searching(
  searched: [Run],
  checklist: Checklist,
  all_runs: [Run],
  limits: search.Limits,
) {
  require identical(all_runs, searched + checklist.runs)
  require search.can_be_compared(searched), search.can_be_compared(all_runs)
  claim if search.find(searched, limits) returns saved
      and search.find(all_runs, limits) returns found {
    if saved.ending == :complete
        and found.ending == :complete
        and checklist.chains == saved.chains {
      checklist.kept() == found.chains
    }
  }

  if search.find(searched, limits) returns saved and search.find(all_runs, limits) returns found {
    if saved.ending == :complete
        and found.ending == :complete
        and checklist.chains == saved.chains {
      chains.listings_agree(checklist.kept(), found.chains)
    }
  }
}
