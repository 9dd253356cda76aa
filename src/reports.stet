// What the user is told about a search or a check.
import ./chains { Chain, Outcome }
import ./checks { Checklist, Rejection, Tally }
import ./folds
import ./hex
import ./search { Findings, Limits }
import ./snapshots { PointerSize }

// The listing is for standard output, and the notices follow it on standard error.
pub data Report { listing: Text, notices: List<Notice>, exit_code: u8 }

// Each takes a line. A message follows the program's name, and a snapshot's tally stands alone.
pub type Notice = message(Text) | tally(Text)

const none_exist_code: u8 = 1
const cut_short_code: u8 = 3

// `pointer_size` is that of the snapshots, which says whether two pointers are adjacent.
pub spec fn listing_of(chains: [Chain], pointer_size: PointerSize, is_folded: Bool) -> [u8] {
  if not is_folded { return chains.flat_map(chain => "{chain.line()}\n".bytes) }
  folds.fold(chains, pointer_size).flat_map(fold => "{fold.line()}\n".bytes)
}

fn list(chains: [Chain], pointer_size: PointerSize, is_folded: Bool) -> Text {
  claim result.bytes == listing_of(chains, pointer_size, is_folded)

  var listing = ""
  if is_folded {
    for fold in folds.fold(chains, pointer_size) { listing.add("{fold.line()}\n") }
  } else {
    for chain in chains { listing.add("{chain.line()}\n") }
  }

  listing
}

pub fn describe(
  findings: Findings,
  limits: Limits,
  pointer_size: PointerSize,
  is_folded: Bool,
) -> Report {
  claim result.listing.bytes == listing_of(findings.chains, pointer_size, is_folded)
  claim every notice in result.notices { notice is :message(_) }

  // Silence means that the listing is all there is.
  claim result.notices.is_empty() == (findings.ending == :complete and findings.chains.size > 0)
  claim (result.exit_code == 3) == (findings.ending is :cut_short(_))
  claim (result.exit_code == 1) == (findings.ending == :complete and findings.chains.size == 0)

  listing = list(findings.chains, pointer_size, is_folded)
  (message, exit_code) = match findings.ending {
    :cut_short(depth) => (
      "the search was cut short at depth {depth}, so chains that long or longer may be missing. Raise --max-steps, lower --max-offset or add a snapshot",
      cut_short_code,
    )
    :enough_found => (
      "stopped at the best {limits.max_chains}, and there may be more. Raise --max-chains to look",
      u8(0),
    )
    :complete if findings.chains.is_empty() => (
      "no chain works in every snapshot, up to depth {limits.max_depth} and offset {hex.format(u64(limits.max_offset))}",
      none_exist_code,
    )
    :complete => return Report { listing, notices: [], exit_code: 0 }
  }

  Report { listing, notices: [:message(message)], exit_code }
}

pub fn describe_left_out(names: [Text]) -> Text {
  quoted = names.map(name => "\"{name}\"").join(", ")
  "not searched, since some snapshot lacks the name: {quoted}. Capitals matter"
}

pub proof fn folding_changes_only_the_listing(
  findings: Findings,
  limits: Limits,
  size: PointerSize,
) {
  claim describe(findings, limits, size, true).notices
    == describe(findings, limits, size, false).notices
  claim describe(findings, limits, size, true).exit_code
    == describe(findings, limits, size, false).exit_code
}

// The chains that work, and then with `explain`, a comment on each of the others.
pub spec fn verdicts_of(checklist: Checklist, explain: Bool, is_folded: Bool) -> [u8] {
  listing_of(checklist.kept(), checklist.pointer_size, is_folded)
    + if explain { comments_on(checklist) } else { [] }
}

spec fn comments_on(checklist: Checklist) -> [u8] {
  range_list(0, checklist.chains.size)
    .flat_map(i => comment(checklist.chains[i], checklist.rejections[i]).bytes)
}

// `files` has the name of each snapshot.
pub fn describe_check(
  checklist: Checklist,
  files: [Text],
  explain: Bool,
  is_folded: Bool,
) -> Report {
  proved require files.size == checklist.tallies.size
  claim result.listing.bytes == verdicts_of(checklist, explain, is_folded)
  claim result.exit_code == if checklist.kept().is_empty() { 1 } else { 0 }

  kept = checklist.kept()
  var listing = list(kept, checklist.pointer_size, is_folded)
  if explain {
    for i in 0..checklist.chains.size {
      listing.add(comment(checklist.chains[i], checklist.rejections[i]))
    }
  }

  notices = List.filled_by(files.size, i => {
    summary = describe_tally(checklist.tallies[i], checklist.chains.size)
    Notice.tally("snapshot {i + 1} ({files[i]}): {summary}")
  })

  Report { listing, notices, exit_code: if kept.is_empty() { none_exist_code } else { 0 } }
}

// A chain that works has no comment.
fn comment(chain: Chain, rejection: Rejection?) -> Text {
  Rejection { snapshot_number, outcome } = rejection else return ""
  "# {chain.line()} fails in snapshot {snapshot_number}: {reason(outcome)}\n"
}

fn reason(outcome: Outcome) -> Text {
  match outcome {
    :unknown_name => "no region has its name"
    :outside_module => "it starts outside its module"
    :bad_pointer(number, address, flaw) =>
      "pointer {number} at {hex.format(address)} {flaw.message}"
    :overflow(number) => "offset {number} overflows"
    :ends_at(address) => "it ends at {hex.format(address)}"
  }
}

fn describe_tally(tally: Tally, list_size: Size) -> Text {
  summary = "{tally.working} of {list_size} chains work"
  end = tally.commonest_end else return summary
  "{summary}; the commonest end is {hex.format(end.address)}, for {end.count}"
}
