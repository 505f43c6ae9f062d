import ./canyon { Site }
import ./support/scenes { pin }

test "both lips, the river and the highest throw are in view on any canvas" (
  site: Site,
  width: u16,
  height: u16,
) {
  canyon = site.canyon()
  camera = Camera(canyon, at(F64(width) + 1.0, F64(height) + 1.0))
  expect camera.top_left().x < -100.0 and camera.bottom_right().x > canyon.far_lip.x + 100.0
  expect camera.top_left().y < -250.0 and camera.bottom_right().y > river_level
}

expect Camera(Site.high_road.canyon(), at(2000.0, 700.0)).top_left().y < -110.0 - 180.0 - 10.0

type Coordinate = Int where -2000 <= it <= 2000
type Places = List<(Coordinate, Coordinate)> where it.size <= 6

// Whether all of a robot that's there is on the canvas, give or take this many pixels.
fn Camera.shows_robot(self, center: Vector, slack: F64) -> Bool {
  pixel = @origin + center * @scale
  radius = 11.0 * @scale - slack
  radius <= pixel.x <= @size.x - radius and radius <= pixel.y <= @size.y - radius
}

test "wherever the linked robots are, choosing shows them all, and moves the view only if it must" (
  site: Site,
  width: u16,
  height: u16,
  places: Places,
) {
  size = at(F64(width) + 1.0, F64(height) + 1.0)
  centers = places.map(((x, y)) => at(F64(x), F64(y)))
  var world = World(site.canyon())
  for id, center in centers { pin(edit world, id, center) }
  world.throw(99, at(0.0, 2500.0), Vector {})

  usual = Camera(site.canyon(), size)
  choosing = of(world, size, is_choosing: true)
  for center in centers { expect choosing.shows_robot(center, slack: 0.001) }
  expect choosing == usual or not centers.all(center => usual.shows_robot(center, slack: -0.001))
}
