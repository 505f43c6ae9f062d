import ./support/scenes { empty_canyon }

test "a short last volley is counted among those left" {
  var world = empty_canyon()
  for id in 0..89 { world.fall(id) }
  expect supply(world) == "2 volleys left."
  world.fall(89)
  expect supply(world) == "1 volley left."
}

test for_hint {
  true, 0  => "This volley makes a route. Nobody falls."
  true, 1  => "This volley makes a route. 1 falls."
  false, 2 => "This volley narrows the gap. 2 fall."
}
