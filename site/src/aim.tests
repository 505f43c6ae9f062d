import ./canyon { Site }

test "with no spread all ten are thrown alike" {
  aim = Aim(30, 50, 0)
  first = aim.velocity(0, out_of: volley_size)
  expect first == aim.velocity(9, out_of: volley_size)
  expect first.x.is_near(190.5, 0.1) and first.y.is_near(-110.0, 0.1)
}

test "a spread volley goes from short to long" {
  aim = Aim(45, 40, 100)
  expect aim.velocity(0, out_of: volley_size).length().is_near(132.0, 0.1)
  expect aim.velocity(9, out_of: volley_size).length().is_near(220.0, 0.1)
}

test "spread never throws a robot faster than full strength does" (aim: Aim) {
  expect aim.velocity(9, out_of: volley_size).length() < top_speed + 0.001
}

test "every canyon is too wide to jump, at every angle" {
  for site in Site.all {
    lip = site.canyon().far_lip
    for angle in 0..=75 {
      velocity = Aim(angle, 100, 100).velocity(9, out_of: volley_size)
      expect flight_at(velocity, (lip.x - muzzle.x) / velocity.x).y > lip.y + 40.0
    }
  }
}

fn miss(aim: Aim, target: Vector) -> F64 {
  velocity = aim.velocity(0, out_of: volley_size)
  (flight_at(velocity, (target.x - muzzle.x) / velocity.x).y - target.y).abs()
}

test "pointing at a place keeps the angle, if that can reach it" {
  aim = Aim(30, 20, 0).toward(at(200.0, 50.0))
  expect aim.angle == 30 and miss(aim, at(200.0, 50.0)) < 6.0
}

test "pointing above the barrel's line raises it" {
  aim = Aim(5, 20, 0).toward(at(100.0, -160.0))
  expect aim.angle > 30 and miss(aim, at(100.0, -160.0)) < 6.0
}

test "pointing out of range throws as far as it can, and pointing behind as little" {
  start = Aim(10, 50, 30)
  expect start.toward(at(900.0, muzzle.y)) == Aim(45, 100, 30)
  expect start.toward(at(-300.0, 0.0)) == Aim(10, 20, 30)
}
