// The flag on the far ledge, which is pale until there's a route.
import browser
import ../canyon { Canyon }
import ../vector { Vector, at }
import ./pen as draw { Pen }

const distance_from_lip = 46.0

pub fn foot_in(canyon: Canyon) -> Vector { canyon.far_lip + at(distance_from_lip, 0.0) }

pub fn paint(pen: Pen, canyon: Canyon, is_won: Bool, seconds: F64) {
  foot = foot_in(canyon)
  top = foot + at(0.0, -74.0)
  flutter = 3.0 * (seconds * 4.0).sin()
  cloth = [
    top,
    top + at(18.0, 5.0 - flutter),
    top + at(38.0, 12.0 + flutter),
    top + at(18.0, 19.0 - flutter),
    top + at(0.0, 25.0),
  ]
  draw.polygon(pen, cloth, if is_won { "#b6f078" } else { "#fff3e6" })
  draw.line(pen, [foot, top], 3.5, "#57488a")
}
