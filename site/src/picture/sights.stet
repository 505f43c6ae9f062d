// The fan of the next volley, with a mark where each of its robots will first meet something.
import browser
import ../aim { Aim }
import ../forecast
import ../vector { Vector, at }
import ../world { World }
import ./pen as draw { Pen }
import ./robot { ink }

pub fn paint(pen: Pen, world: World, aim: Aim, seconds: F64) {
  throws = forecast.of_volley(world, aim)
  shortest = throws[0]
  longest = throws[throws.size - 1]
  fan = shortest.path + throws.map(throw => throw.end) + longest.path.reversed()
  draw.polygon(pen, fan, "#ffffff22")

  // Dark rims keep the marks in sight over the sun and the fallen. All the rims go under all the
  // marks, or those that overlap would darken each other.
  pen.set_line_dash([0.1, 11.0])
  pen.line_dash_offset = -seconds * 24.0
  for edge in [shortest, longest] { draw.line(pen, edge.path, 5.5, "{ink}70") }
  for edge in [shortest, longest] { draw.line(pen, edge.path, 3.5, "#fffaf0") }

  pen.set_line_dash([0.0; 0])
  for throw in throws {
    if throw.landing == :river {
      paint_cross(pen, throw.end, 7.0, ink)
    } else {
      draw.disc(pen, throw.end, 6.0, ink)
    }
  }

  for throw in throws {
    if throw.landing == :river {
      paint_cross(pen, throw.end, 3.5, "#ff5d55")
    } else {
      draw.disc(pen, throw.end, 4.5, "#ffc94d")
    }
  }
}

fn paint_cross(pen: Pen, center: Vector, width: F64, color: Str) {
  draw.line(pen, [center + at(-6.0, -6.0), center + at(6.0, 6.0)], width, color)
  draw.line(pen, [center + at(-6.0, 6.0), center + at(6.0, -6.0)], width, color)
}
