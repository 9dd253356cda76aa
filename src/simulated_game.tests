import ./chains { Chain, Run }
import ./search
import ./snapshot_files

fn run_of(seed: Int, crowd_size: CrowdSize) -> Run {
  game = capture(seed, crowd_size)
  snapshot = snapshot_files.parse(game.file)
  expect snapshot.memory().le32(snapshot.position_of(game.level_address) else -1) == game.level
  Run { snapshot, marked: game.level_address }
}

const through_app = Chain { module_name: "game.exe", root: 0x1a8, offsets: [0x10, 0x38, 0x24] }
const through_player = Chain { module_name: "game.exe", root: 0x2c0, offsets: [0x18, 0x38, 0x24] }

test "the game's own chains reach the level in any run" (seed: Int, crowd: u8) {
  runs = [run_of(seed, Int(crowd) + 1)]
  expect through_app.is_stable(runs) and through_player.is_stable(runs)
}

test "one run is misled by the cache, and three find the game's own chains" {
  runs = [run_of(1, 2000), run_of(2, 2000), run_of(3, 2000)]
  limits = search.Limits { max_depth: 3, max_offset: 0x400, max_chains: 2, max_steps: 1_000_000 }
  expect search.find(runs[..1], limits).chains[0].offsets == [0x24]
  expect search.find(runs, limits).chains == [through_app, through_player]

  // Any others work by running off the end of an object into its neighbor.
  expect search.find(runs, search.Limits { ..limits, max_offset: 0x40, max_chains: 10 })
    == search.Findings { chains: [through_app, through_player], ending: :complete }
}
