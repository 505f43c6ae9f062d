// Fits a canyon to a canvas of any shape.
import ./canyon { Canyon, river_level }
import ./vector { Vector, at }
import ./world { World }

// However small the canvas is, it shows at least this much. The headroom is for the pyramid on the
// far ledge.
const least_sky = 290.0
const headroom = 200.0
const bottom = river_level + 40.0
const least_ledge = 150.0

// `origin` is where the near lip is on the canvas, and `size` is the canvas's, both in CSS pixels.
pub data Camera { size: Vector, origin: Vector, scale: F64 }

pub fn Camera.new(canyon: Canyon, size: Vector) -> Camera {
  gap = canyon.far_lip.x
  top = min(-least_sky, canyon.far_lip.y - headroom)
  scale = min(size.x / (gap + 2.0 * least_ledge), size.y / (bottom - top))

  // Any height that's left over goes to the sky.
  Camera { size, scale, origin: at((size.x - gap * scale) / 2.0, size.y - bottom * scale) }
}

// The view while the player chooses a robot to call back.
pub fn for_choosing(world: World, size: Vector) -> Camera { Camera(world.canyon, size) }

pub fn Camera.to_world(self, pixel: Vector) -> Vector { (pixel - @origin) / @scale }
pub fn Camera.top_left(self) -> Vector { @to_world(Vector {}) }
pub fn Camera.bottom_right(self) -> Vector { @to_world(@size) }
