// Measures how often a bridge tears during its own rescue, in games that are drawn near heavy
// bridges and near the solutions.
import parallel
import random { Rng }
import /site/src/aim { Aim, nearest_aim }
import /site/src/canyon { Site, far_rock }
import /site/src/game { Game }
import /site/src/grips { RobotId }
import /site/src/plans
import /site/src/routes { Network, Routes }

const games_per_bridge = 1000

// The first five are from game.tests, and the last two are known to tear as they swing.
const heavy_bridges: List<(Site, List<Aim>)> = [
  (
    :long_drop,
    [
      Aim(32, 100, 1), Aim(32, 34, 22), Aim(12, 58, 22), Aim(18, 97, 0), Aim(12, 87, 16),
      Aim(14, 61, 26), Aim(16, 88, 34), Aim(18, 64, 24),
    ],
  ),
  (
    :long_drop,
    [
      Aim(31, 98, 1), Aim(27, 32, 20), Aim(18, 62, 24), Aim(23, 94, 4), Aim(11, 88, 14),
      Aim(18, 96, 0), Aim(5, 91, 18), Aim(11, 88, 6), Aim(14, 65, 26),
    ],
  ),
  (
    :high_road,
    [
      Aim(42, 21, 26), Aim(34, 29, 32), Aim(14, 64, 80), Aim(72, 97, 82), Aim(56, 28, 64),
      Aim(59, 28, 54), Aim(28, 23, 96), Aim(29, 75, 61), Aim(16, 35, 92), Aim(26, 85, 46),
    ],
  ),
  (
    :high_road,
    [
      Aim(47, 44, 87), Aim(32, 22, 50), Aim(2, 80, 97), Aim(38, 48, 97), Aim(56, 32, 40),
      Aim(22, 35, 94), Aim(15, 47, 53), Aim(65, 23, 12), Aim(48, 81, 79),
    ],
  ),
  (
    :high_road,
    [
      Aim(42, 21, 26), Aim(34, 29, 32), Aim(14, 64, 80), Aim(72, 97, 82), Aim(56, 28, 64),
      Aim(58, 25, 53), Aim(26, 20, 92), Aim(32, 74, 57), Aim(15, 37, 93), Aim(22, 87, 44),
    ],
  ),
  (
    :long_drop,
    [
      Aim(33, 100, 1), Aim(34, 100, 32), Aim(19, 20, 2), Aim(64, 70, 37), Aim(19, 74, 33),
      Aim(5, 45, 2), Aim(41, 92, 6), Aim(48, 68, 20), Aim(21, 100, 30), Aim(23, 72, 36),
    ],
  ),
  (
    :fang,
    [
      Aim(15, 20, 24), Aim(22, 51, 33), Aim(44, 76, 37), Aim(9, 96, 33), Aim(63, 98, 10),
      Aim(45, 66, 31), Aim(14, 48, 26), Aim(44, 55, 7), Aim(26, 83, 35),
    ],
  ),
]

fn with_way_across(game: Game) -> List<RobotId> {
  ways = Routes(Network(game.world.crew, game.world.canyon.rocks.size), far_rock)
  game.world.holders().filter(id => ways.has_way_from(:robot(id)))
}

// Stops at rest, or as the bridge begins to unpick.
fn play(edit game: Game, aim: Aim) {
  game.launch(aim)
  while not game.is_at_rest() and game.phase != :unpicking { game.advance() }
}

fn near(aim: Aim, edit rng: Rng) -> Aim {
  nearest_aim(
    aim.angle + rng.between(-5, 5),
    aim.strength + rng.between(-5, 5),
    aim.spread + rng.between(-5, 5),
  )
}

// How many had a way across as the bridge began to unpick, and didn't get there.
fn lost_in_rescue(take game: Game, last_two: [Aim], seed: Int) -> Int? {
  var rng = random.new(seed)
  play(edit game, if rng.chance(0.5) { last_two[0] } else { near(last_two[0], edit rng) })
  while game.phase == :aiming { play(edit game, near(last_two[1], edit rng)) }
  if not game.was_bridged { return none }
  in_bridge = with_way_across(game)
  while game.phase != :over and not game.is_at_rest() { game.advance() }
  in_bridge.count(id => game.world.crew.robots[id].status != :across)
}

fn measure(kind: Str, site: Site, plan: [Aim]) {
  var start = Game(site)
  for aim in plan[..plan.size - 2] { play(edit start, aim) }
  seeds = List.filled_by(games_per_bridge, seed => seed)
  rescues = parallel
    .map(seeds, seed => lost_in_rescue(start, plan[plan.size - 2..], seed))
    .filter_map(lost => lost)
  losses = rescues.filter(lost => lost > 0)
  range = if losses.min() is some(least) and losses.max() is some(most) {
    ", from {least} to {most}"
  } else {
    ""
  }

  Console.print("{kind} in {site.title}: {losses.size} of {rescues.size} lost robots{range}")
}

fn main() {
  for (site, volleys) in heavy_bridges { measure("Heavy", site, volleys) }
  for site in Site.all { measure("Solution", site, plans.for_site(site)) }
}
