// Measures how often a bridge tears during its own rescue, in games that are drawn near heavy
// bridges and near the solutions.
import parallel
import random
import /site/src/aim { Aim }
import /site/src/canyon { Site, far_rock }
import /site/src/game { Game }
import /site/src/grips { RobotId }
import /site/src/plans
import /site/src/support/games { aim_near, come_to_rest }
import /site/src/support/volleys {
  heavy_high_road, heavy_long_drops, strained_high_roads, swinging_fang, swinging_long_drop,
}

const games_per_bridge = 1000
const stray = 5

// The last two are known to tear as they swing.
const heavy_bridges: List<(Site, List<Aim>)> = [
  (:long_drop, heavy_long_drops[0]),
  (:long_drop, heavy_long_drops[1]),
  (:high_road, heavy_high_road),
  (:high_road, strained_high_roads[0]),
  (:high_road, strained_high_roads[3]),
  (:long_drop, swinging_long_drop),
  (:fang, swinging_fang),
]

fn with_way_across(game: Game) -> List<RobotId> {
  ways = game.world.routes_to(far_rock)
  game.world.holders().filter(id => ways.has_way_from(:robot(id)))
}

// Launches a volley, and stops at rest or as the bridge begins to unpick.
fn build(edit game: Game, aim: Aim) {
  game.launch(aim)
  while not game.is_at_rest() and game.phase != :unpicking { game.advance() }
}

// How many had a way across as the bridge began to unpick, and didn't get there.
fn lost_in_rescue(take game: Game, last_two: [Aim], seed: Int) -> Int? {
  var rng = random.new(seed)
  first = if rng.chance(0.5) { last_two[0] } else { aim_near(last_two[0], stray, edit rng) }
  build(edit game, first)
  while game.phase == :aiming { build(edit game, aim_near(last_two[1], stray, edit rng)) }
  if not game.was_bridged { return none }
  in_bridge = with_way_across(game)
  come_to_rest(edit game)
  in_bridge.count(id => game.world.crew.robots[id].status != :across)
}

fn measure(kind: Str, site: Site, plan: [Aim]) {
  var start = Game(site)
  for aim in plan[..plan.size - 2] { build(edit start, aim) }
  seeds = List.filled_by(games_per_bridge, seed => seed)
  rescues = parallel
    .map(seeds, seed => lost_in_rescue(start, plan[plan.size - 2..], seed))
    .filter_map(lost => lost)
  losses = rescues.filter(lost => lost > 0)
  range = if losses.min() is some(least) and losses.max() is some(most) {
    ", from {least} to {most}"
  } else {
    ""
  }

  Console.print("{kind} in {site.title}: {losses.size} of {rescues.size} lost robots{range}")
}

fn main() {
  for (site, volleys) in heavy_bridges { measure("Heavy", site, volleys) }
  for site in Site.all { measure("Solution", site, plans.for_site(site)) }
}
