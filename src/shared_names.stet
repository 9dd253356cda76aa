// A chain can only start at a name that every snapshot has. This finds out, before a search,
// whether there's any such name, and which others will be left out.
import ./chains { Run }

// Whether the first `count` snapshots all have a region with one and the same name.
pub spec fn share_a_name(runs: [Run], count: Int) -> Bool {
  count <= runs.size and any name: Text {
    every i in 0..count { runs[i].snapshot.has_name(name) }
  }
}

// Returns the index of the first run that leaves no name in common, or none if they all share one.
pub fn first_without_shared_name(runs: [Run]) -> Size? {
  require runs.size > 0
  claim (result is none) == share_a_name(runs, runs.size)
  claim if result is some(index) {
    index < runs.size
      and not share_a_name(runs, index + 1)
      and (index == 0 or share_a_name(runs, index))
  }

  var furthest: Size = 0
  regions = runs[0].snapshot.regions
  for done, region in regions {
    invariant furthest < runs.size and (furthest == 0 or share_a_name(runs, furthest))
    invariant every earlier in regions[..done] {
      if earlier.name is some(name) {
        any i in 0..furthest + 1 { not runs[i].snapshot.has_name(name) }
      }
    }

    name = region.name else continue
    lacking = try runs.find_where(run => run.snapshot.module_named(name) is none)
    furthest = max(furthest, lacking)
  }

  furthest
}

// Whether some of the snapshots have this name and others lack it, so that no chain can start
// there.
pub spec fn is_left_out(name: Str, runs: [Run]) -> Bool {
  (any run in runs { run.snapshot.has_name(name) })
    and any run in runs { not run.snapshot.has_name(name) }
}

// Lists each such name once, in the order that breaks ties between chains.
pub fn names_left_out(runs: [Run]) -> List<Text> {
  claim every name: Text { result.has(name) == is_left_out(name, runs) }
  claim every j in 0..result.size {
    every i in 0..j { result[i] < result[j] }
  }

  var names = Set<Text>()
  for done, run in runs {
    invariant every name: Text {
      names.has(name) == any earlier in runs[..done] { earlier.snapshot.has_name(name) }
    }

    names.extend(run.snapshot.names())
  }

  names.retain(name => runs.any(run => run.snapshot.module_named(name) is none))
  names.keys().sorted()
}
