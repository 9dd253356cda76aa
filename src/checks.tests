import ./sketches { small_game }

// A chain through each of the first four globals.
fn four_chains() -> List<Chain> {
  List.filled_by(4, global => Chain { module_name: "game", root: global * 8, offsets: [4] })
}

// Those globals hold these words, and the value is at 0x1004.
fn run_with(globals: [u64]) -> Run {
  small_game(List.filled_by(globals.size, i => (u64(0x100 + i * 8), globals[i]))).run(0x1004)
}

fn judged_by(runs: [Run]) -> Checklist {
  var checklist = Checklist(four_chains(), runs[0])
  for run in runs[1..] { checklist.judge(run) }
  checklist
}

test "a chain is rejected by the first snapshot that it fails in, and each is tallied alone" {
  checklist = judged_by([
    run_with([0x1000, 0, 0x1000, 0x1008]),
    run_with([0x1000, 0x1000, 0x1010, 0]),
    run_with([0x1000, 0x1000, 0x1000, 0x1000]),
  ])

  expect checklist.kept() == four_chains()[..1]
  expect checklist.rejections == [
    none,
    Rejection { snapshot_number: 1, outcome: :bad_pointer(1, 0x108, :null) },
    Rejection { snapshot_number: 2, outcome: :ends_at(0x1014) },
    Rejection { snapshot_number: 1, outcome: :ends_at(0x100c) },
  ]
  expect checklist.tallies.map(tally => tally.working) == [2, 2, 4]
}

fn end_given(globals: [u64]) -> End? { judged_by([run_with(globals)]).tallies[0].commonest_end }

test "the commonest end is given if no chain works and two agree, and a tie goes to the lowest" {
  expect end_given([0x1010, 0x1020, 0x1030, 0x1020]) == End { address: 0x1024, count: 2 }
  expect end_given([0x1020, 0x1010, 0x1010, 0x1020]) == End { address: 0x1014, count: 2 }
  expect end_given([0x1010, 0x1020, 0x1020, 0x1010]) == End { address: 0x1014, count: 2 }
  expect end_given([0, 0x1fff, 0x1fff, 0]) == End { address: 0x2003, count: 2 }

  expect end_given([0, 0, 0x1fff, 0]) is none
  expect end_given([0x1010, 0x1020, 0x1030, 0x1040]) is none
  expect end_given([0x1010, 0x1010, 0x1010, 0x1000]) is none
  expect end_given([0, 0, 0x9000, 0x9000]) is none
}
