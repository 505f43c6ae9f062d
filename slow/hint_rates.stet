// Measures how often following hints makes a route, in games that begin with one to three volleys
// aimed anywhere. It fails if that's under eight in ten overall, or six in ten in any canyon.
import parallel
import random
import /site/src/canyon { Site }
import /site/src/game { Game }
import /site/src/hint
import /site/src/support/games { any_aim, play }

const games_per_canyon = 200

fn makes_route(site: Site, seed: Int) -> Bool {
  var game = Game(site), rng = random.new(seed)
  for _ in 0..rng.between(1, 3) {
    if not game.was_bridged { play(edit game, any_aim(edit rng)) }
  }

  while not game.was_bridged {
    offered = hint.find(game).hint else return false
    play(edit game, offered.aim)
  }

  true
}

fn main() -> u8 {
  var counts = List<Int>()
  for site in Site.all {
    seeds = List.filled_by(games_per_canyon, index => 1000 * (Int(site) + 1) + index)
    routes = parallel.map(seeds, seed => makes_route(site, seed)).count(is_made => is_made)
    Console.print("{site.title}: {routes} of {games_per_canyon}")
    counts.push(routes)
  }

  is_enough = counts.all(routes => 10 * routes >= 6 * games_per_canyon)
    and 10 * counts.sum() >= 8 * games_per_canyon * counts.size
  if is_enough { 0 } else { 1 }
}
