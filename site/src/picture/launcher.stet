// The launcher on its tower.
import browser
import ../aim { Aim, muzzle }
import ../vector { Vector, at }
import ./pen as draw { Pen }
import ./robot { ink }

const girder = "#57488a"

pub fn paint_tower(pen: Pen) {
  legs = [at(-24.0, 0.0), at(-7.0, muzzle.y), at(7.0, muzzle.y), at(24.0, 0.0)]
  braces = [at(-23.0, -4.0), at(19.0, -30.0), at(-15.0, -55.0), at(11.0, -78.0), at(-8.0, -96.0)]
  foot = at(muzzle.x, 0.0)
  draw.line(pen, braces.map(point => foot + point), 2.5, girder)
  draw.line(pen, braces.map(point => foot + at(-point.x, point.y)), 2.5, girder)
  draw.line(pen, legs.map(point => foot + point), 5.0, girder)
}

// The mouth flares with the spread, and the stripe along the barrel grows with the strength.
pub fn paint_barrel(pen: Pen, aim: Aim) {
  flare = 13.0 + 6.0 * F64(aim.spread) / 100.0
  pen.save()
  pen.translate(muzzle.x, muzzle.y)
  pen.rotate(-F64(aim.angle).to_radians())
  draw.disc(pen, at(-6.0, 0.0), 17.0, ink)
  outline = [
    at(-6.0, -14.0),
    at(20.0, -13.0),
    at(32.0, -flare),
    at(32.0, flare),
    at(20.0, 13.0),
    at(-6.0, 14.0),
  ]
  draw.polygon(pen, outline, "#f1ecff")
  draw.line(pen, outline, 2.5, ink)
  draw.disc(pen, at(-6.0, 0.0), 13.5, "#f1ecff")
  draw.line(pen, [at(32.0, -flare), at(32.0, flare)], 5.0, "#ff7d6b")
  draw.line(pen, [at(-8.0, 0.0), at(22.0, 0.0)], 8.0, ink)
  draw.line(pen, [at(-8.0, 0.0), at(-8.0 + 0.3 * F64(aim.strength), 0.0)], 4.5, "#ffc94d")
  pen.restore()
}
