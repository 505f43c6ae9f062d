// How the launcher is set, and how that throws each robot of a volley.
import ./canyon { gravity }
import ./vector { Vector, at }

pub const volley_size = 10
pub const muzzle = at(-62.0, -104.0)

// No robot leaves faster than this, which is what makes each canyon too wide to jump.
const top_speed = 440.0

// At full spread, the first and last robots' speeds differ from the middle by this share.
const widest_spread = 0.25

pub const steepest = 75
pub const weakest = 20

// Strength and spread are percentages.
pub type Degrees = Int where 0 <= it <= steepest
pub type Strength = Int where weakest <= it <= 100
pub type Spread = Int where 0 <= it <= 100

pub data Aim { angle: Degrees, strength: Strength, spread: Spread }

pub fn Aim.new(angle: Degrees, strength: Strength, spread: Spread) -> Aim {
  Aim { angle, strength, spread }
}

// The nearest setting that the launcher has.
pub fn nearest_aim(angle: Int, strength: Int, spread: Int) -> Aim {
  Aim {
    angle: angle.clamp(0, steepest),
    strength: strength.clamp(weakest, 100),
    spread: spread.clamp(0, 100),
  }
}

pub fn Aim.heading(self) -> Vector {
  radians = F64(@angle).to_radians()
  at(radians.cos(), -radians.sin())
}

fn Aim.speed(self) -> F64 { top_speed * F64(@strength) / 100.0 }

// A volley goes from its shortest throw to its longest, so each robot can catch the one before.
// A short one covers the same range as a full one, but a lone robot has no spread.
pub fn Aim.velocity(self, place: Int, out_of: Int) -> Vector {
  if out_of == 1 { return @heading() * @speed() }
  margin = @speed() * widest_spread * F64(@spread) / 100.0
  slowest = @speed() - margin
  fastest = min(@speed() + margin, top_speed)
  @heading() * (slowest + (fastest - slowest) * F64(place) / F64(out_of - 1))
}

// Where a throw is after this long, if it has met nothing.
pub fn flight_at(velocity: Vector, seconds: F64) -> Vector {
  muzzle + velocity * seconds + at(0.0, gravity * seconds * seconds / 2.0)
}

// The aim whose middle throw passes through a point. It keeps this angle if that can reach, and
// otherwise turns no further than it has to. If nothing can reach, it comes as near as it can.
pub fn Aim.toward(self, target: Vector) -> Aim {
  offset = at(max(target.x - muzzle.x, 1.0), target.y - muzzle.y)
  angles = List.filled_by(steepest + 1, angle => angle).sorted_by(angle => (angle - @angle).abs())
  angle =
    angles.first_where(angle => strength_to_reach(offset, angle) <= 100.0) else best_angle(offset)
  nearest_aim(angle, strength_to_reach(offset, angle).round().to_int_clamped(0, 100), @spread)
}

fn strength_to_reach(offset: Vector, angle: Int) -> F64 {
  radians = F64(angle).to_radians()
  drop = offset.y + offset.x * radians.tan()
  if drop <= 0.0 { return F64.infinity() }
  seconds = (2.0 * drop / gravity).sqrt()
  100.0 * offset.x / (seconds * radians.cos()) / top_speed
}

// A throw goes furthest along a slope if it's aimed halfway between the slope and straight up.
fn best_angle(offset: Vector) -> Int {
  slope = (-offset.y).atan2(offset.x).to_degrees()
  ((slope + 90.0) / 2.0).round().to_int_clamped(0, steepest)
}
