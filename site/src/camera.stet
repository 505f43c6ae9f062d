// Fits a canyon to a canvas of any shape.
import ./canyon { Canyon, river_level }
import ./vector { Vector, at }
import ./world { World, robot_radius }

// However small the canvas is, it shows at least this much. The headroom is for the pyramid on the
// far ledge.
const least_sky = 290.0
const headroom = 200.0
const bottom = river_level + 40.0
const least_ledge = 150.0

// A view that widens for a robot leaves up to this much room beyond it.
const widest_margin = 40.0

// `origin` is where the near lip is on the canvas, and `size` is the canvas's, both in CSS pixels.
pub data Camera { size: Vector, origin: Vector, scale: F64 }

// The view of a world on a canvas of this size, for painting it and for pointing at it.
pub fn of(world: World, size: Vector, is_choosing: Bool) -> Camera {
  usual = Camera(world.canyon, size)
  if is_choosing { widened(usual, world) } else { usual }
}

// The usual view, which depends only on the canyon.
pub fn Camera.new(canyon: Canyon, size: Vector) -> Camera {
  gap = canyon.far_lip.x
  top = min(-least_sky, canyon.far_lip.y - headroom)
  scale = min(size.x / (gap + 2.0 * least_ledge), size.y / (bottom - top))

  // Any height that's left over goes to the sky.
  Camera { size, scale, origin: at((size.x - gap * scale) / 2.0, size.y - bottom * scale) }
}

// The usual view, widened to take in any linked robot that's even partly outside it.
fn widened(usual: Camera, world: World) -> Camera {
  size = usual.size
  (low, high) = (usual.top_left(), usual.bottom_right())
  left = low.x - widening(world, center => low.x - center.x)
  right = high.x + widening(world, center => center.x - high.x)
  top = low.y - widening(world, center => low.y - center.y)
  foot = high.y + widening(world, center => center.y - high.y)
  if at(left, top) == low and at(right, foot) == high { return usual }

  scale = min(size.x / (right - left), size.y / (foot - top))
  Camera { size, scale, origin: at((size.x - (left + right) * scale) / 2.0, size.y - foot * scale) }
}

// How far one edge has to move out. The margin grows from nothing, so that the view doesn't jump
// as a robot sways over the edge.
fn widening(world: World, past_edge: fn(Vector) -> F64) -> F64 {
  var overhang = 0.0
  for id in world.holders() {
    overhang = max(overhang, past_edge(world.bodies[id].position) + robot_radius)
  }

  overhang + min(overhang, widest_margin)
}

pub fn Camera.to_world(self, pixel: Vector) -> Vector { (pixel - @origin) / @scale }
pub fn Camera.top_left(self) -> Vector { @to_world(Vector {}) }
pub fn Camera.bottom_right(self) -> Vector { @to_world(@size) }
