import ./scenes { empty_canyon }

test "a short last volley is counted among those left" {
  var world = empty_canyon()
  for id in 0..89 { world.fall(id) }
  expect supply(world) == "2 volleys left."
  world.fall(89)
  expect supply(world) == "1 volley left."
}
