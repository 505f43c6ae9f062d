import ./canyon { far_rock }
import ./routes { Network }
import ./scenes { pin, short_cut }
import ./vector { at }

fn routes_in(world: World) -> Routes { Routes(Network(world.crew, 2), far_rock) }

// Unpicks a bridge that's held still, and gives the order in which the robots left.
fn unpick(edit world: World) -> List<RobotId> {
  var order = List<RobotId>()
  for _ in 0..1000 {
    climbing.advance(edit world, routes_in(world))
    before = world.holders()
    if release_one(edit world, routes_in(world)) {
      order.extend(before.filter(id => world.crew.robots[id].status != :linked))
    }

    expect world.flyers().is_empty()
  }

  order
}

test "the bridge unpicks itself from behind" {
  var world = short_cut()
  expect unpick(edit world) == [0, 1, 2, 3, 4, 5, 6, 7, 8, 9, 10, 11]
  expect world.crew.tally().across == 12
}

test "the bridge waits for a straggler who's far down the near wall" {
  var world = short_cut()
  pin(edit world, 40, at(-10.0, 300.0))
  expect unpick(edit world)[..2] == [40, 0]
  expect world.crew.tally().across == 13
}

test "those with no way across stay where they are" {
  var world = short_cut()
  expect world.crew.let_go(8, :left)
  expect unpick(edit world) == [8, 9, 10, 11]
  expect world.crew.tally().linked == 8
}
