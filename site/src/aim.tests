import ./canyon { Site }

test "with no spread all ten are thrown alike" {
  aim = Aim { angle: 30, strength: 50, spread: 0 }
  expect aim.velocity(0) == aim.velocity(9)
  expect aim.velocity(0).x.is_near(190.5, 0.1) and aim.velocity(0).y.is_near(-110.0, 0.1)
}

test "a spread volley goes from short to long" {
  aim = Aim { angle: 45, strength: 40, spread: 100 }
  expect aim.velocity(0).length().is_near(132.0, 0.1)
  expect aim.velocity(9).length().is_near(220.0, 0.1)
}

test "spread never throws a robot faster than full strength does" (aim: Aim) {
  expect aim.velocity(9).length() < top_speed + 0.001
}

test "every canyon is too wide to jump, at every angle" {
  for site in Site.all {
    lip = site.canyon().far_lip
    for angle in 0..=75 {
      velocity = Aim { angle, strength: 100, spread: 100 }.velocity(9)
      expect flight_at(velocity, (lip.x - muzzle.x) / velocity.x).y > lip.y + 40.0
    }
  }
}
