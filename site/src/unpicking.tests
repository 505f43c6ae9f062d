import ./canyon { far_rock }
import ./support/scenes { empty_canyon, hang, pin, short_cut }
import ./vector { at }

// Unpicks a bridge that's held still, and gives the order in which the robots left.
fn unpick(edit world: World) -> List<RobotId> {
  var order = List<RobotId>()
  for _ in 0..1000 {
    climbing.advance(edit world, world.routes_to(far_rock))
    before = world.holders()
    if release_one(edit world, world.routes_to(far_rock)) {
      order.extend(before.filter(id => world.crew.robots[id].status != :linked))
    }

    expect world.flyers().is_empty()
  }

  order
}

test "the bridge unpicks itself from behind" {
  var world = short_cut()
  expect unpick(edit world) == [0, 1, 2, 3, 4, 5, 6, 7, 8, 9, 10, 11]
  expect world.crew.tally().across == 12
}

test "the bridge waits for a straggler who's far down the near wall" {
  var world = short_cut()
  pin(edit world, 40, at(-10.0, 300.0))
  expect unpick(edit world)[..2] == [40, 0]
  expect world.crew.tally().across == 13
}

test "those with no way across stay where they are" {
  var world = short_cut()
  expect world.crew.let_go(8, :left)
  expect unpick(edit world) == [8, 9, 10, 11]
  expect world.crew.tally().linked == 8
}

// The short cut, with this many more hanging from its last robot.
fn laden_short_cut(extra: Int) -> World {
  var world = short_cut()
  for id in 12..12 + extra { hang(edit world, id, at(384.0, 134.0), from: 11) }
  world
}

test "a bridge of forty lets go of the near wall first, and a heavier one sheds robots before that" {
  var light = laden_short_cut(28), heavy = laden_short_cut(31)
  expect unpick(edit light)[..2] == [0, 1] and light.crew.tally().across == 40
  expect unpick(edit heavy)[..5] == [12, 13, 14, 0, 1] and heavy.crew.tally().across == 43
}

test "a heavy bridge with nobody to spare unpicks all the same" {
  var world = empty_canyon()
  pin(edit world, 0, at(10.0, 100.0))
  for id in 1..45 {
    hang(edit world, id, at(10.0 + 8.5 * F64(id), 100.0), from: id - 1)
  }

  expect world.crew.grab(44, :right, :rock(far_rock))
  expect unpick(edit world) == List.filled_by(45, id => id)
}

test "only a heavy bridge pauses, only while it sways, and for no more than a second" {
  var light = laden_short_cut(28), heavy = laden_short_cut(29)
  expect not should_pause(heavy, 0)
  light.bodies[5].velocity = at(0.0, 25.0)
  heavy.bodies[5].velocity = at(0.0, 25.0)
  expect not should_pause(light, 0)
  expect should_pause(heavy, 0) and should_pause(heavy, 59) and not should_pause(heavy, 60)
}
