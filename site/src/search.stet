// Tries volleys on a bridge, to find a good one. Its dice always fall the same way and it never
// looks at a clock, so what it finds depends only on the bridge.
import random { Rng }
import ./aim { Aim, nearest_aim }
import ./canyon { far_rock, near_rock }
import ./game { Game }
import ./gap
import ./grips { Hand }
import ./outlook
import ./vector { Vector, at }
import ./world { World }

// The first tries range widely, and the rest stray a little from one of the best so far. The time
// that a hint takes goes by their sum.
const wide_tries = 70
const close_tries = 50
const leaders = 3

data Trial { aim: Aim, helps: Bool, makes_route: Bool, falls: Int, blocks: Bool, gap: F64 }

fn Trial.new(game: Game, aim: Aim) -> Trial {
  ahead = outlook.of(game, aim)
  Trial {
    aim,
    helps: ahead.helps(game),
    makes_route: ahead.then.is_bridged,
    falls: ahead.falls,
    blocks: grips_overhead(ahead.then.world) > grips_overhead(game.world),
    gap: gap.of(ahead.then.world).width(),
  }
}

// Robots that hang from the fang may narrow the gap, but nothing can be thrown past them.
fn grips_overhead(world: World) -> Int {
  world.holders().sum(id => Hand.all.count(hand => {
    world.crew.robots[id].hold(hand) is :rock(rock)
      and rock != near_rock
      and rock != far_rock
      and world.bodies[id].arm(hand).spot.y < 0.0
  }))
}

// The lower, the better.
fn Trial.rank(self) -> (Bool, Bool, Int, Bool, u64) {
  (not @helps, not @makes_route, @falls, @blocks, @gap.ordered_bits())
}

// The best of the volleys that were tried, which may still be no help.
pub fn best_aim(game: Game) -> Aim {
  var rng = random.new(0), trials = List<Trial>()
  for turn in 0..wide_tries + close_tries {
    aim = if turn < wide_tries {
      wide_aim(game.world, turn, edit rng)
    } else {
      close_aim(trials[rng.below(leaders)].aim, edit rng)
    }

    trials.push(Trial(game, aim))
    trials.sort_by(trial => trial.rank())
    if trials[0].makes_route and trials[0].falls == 0 { break }
  }

  trials[0].aim
}

// One try in four is flat and hard, to get under things. Two are aimed at the ends of the gap, and
// the other at a lip or anywhere on the bridge, from where the robots may roll on.
fn wide_aim(world: World, turn: Int, edit rng: Rng) -> Aim {
  if turn % 4 == 3 {
    return nearest_aim(rng.below(25), rng.between(60, 110), rng.below(60))
  }

  targets = if turn % 4 == 2 {
    world.holders().map(id => world.bodies[id].position) + [Vector {}, world.canyon.far_lip]
  } else {
    ends = gap.of(world)
    [ends.near, ends.far]
  }

  target = targets[rng.below(targets.size)]
  offset = at(F64(rng.between(-40, 40)), F64(rng.between(-50, 10)))
  nearest_aim(rng.below(60), 100, rng.below(45)).toward(target + offset)
}

fn close_aim(aim: Aim, edit rng: Rng) -> Aim {
  nearest_aim(
    aim.angle + rng.between(-4, 4),
    aim.strength + rng.between(-4, 4),
    aim.spread + rng.between(-10, 10),
  )
}
