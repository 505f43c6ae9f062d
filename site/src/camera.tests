import ./canyon { Site }

test "both lips, the river and the highest throw are in view on any canvas" (
  site: Site,
  width: u16,
  height: u16,
) {
  canyon = site.canyon()
  camera = Camera(canyon, at(F64(width) + 1.0, F64(height) + 1.0))
  expect camera.top_left().x < -100.0 and camera.bottom_right().x > canyon.far_lip.x + 100.0
  expect camera.top_left().y < -250.0 and camera.bottom_right().y > river_level
}

expect Camera(Site.high_road.canyon(), at(2000.0, 700.0)).top_left().y < -110.0 - 180.0 - 10.0
