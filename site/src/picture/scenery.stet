// Everything that stands still. It's painted once for each view, on a canvas behind the robots.
import browser
import random { Rng }
import ../camera { Camera }
import ../canyon { Canyon, Site, far_rock, river_level }
import ../rock { Rock }
import ../vector { Vector, at }
import ./light { Light }
import ./pen as draw { Pen }

pub fn paint(pen: Pen, camera: Camera, site: Site) {
  canyon = site.canyon()
  colors = light.of(site)

  // The same seed gives the same landscape each time that the window changes size.
  var rng = random.new(Int(site) + 3)
  paint_sky(pen, camera, colors, edit rng)
  paint_distance(pen, canyon, colors, edit rng)
  draw.wash(pen, camera, 40.0, river_level, ["{colors.haze}00", "{colors.haze}b0"])

  // The river runs behind the two cliffs, and in front of any rock that stands in it.
  for rock in canyon.rocks[far_rock + 1..] { paint_rock(pen, camera, rock, colors, edit rng) }
  water = [colors.river, colors.shadow]
  draw.wash(pen, camera, river_level - 14.0, river_level + 60.0, water, runs_on: true)
  for rock in canyon.rocks[..far_rock + 1] { paint_rock(pen, camera, rock, colors, edit rng) }
  paint_cactus(pen, at(-372.0, 0.0), 54.0, colors)
  paint_cactus(pen, at(-410.0, 0.0), 30.0, colors)
  paint_cactus(pen, canyon.far_lip + at(366.0, 0.0), 44.0, colors)
}

fn between(edit rng: Rng, low: F64, high: F64) -> F64 { low + (high - low) * rng.float() }

fn paint_sky(pen: Pen, camera: Camera, colors: Light, edit rng: Rng) {
  draw.wash(pen, camera, camera.top_left().y, 30.0, [colors.zenith, colors.sky, colors.horizon])
  draw.wash(pen, camera, 29.0, river_level, [colors.horizon, colors.horizon])
  for _ in 0..colors.stars {
    star = at(between(edit rng, -900.0, 1400.0), between(edit rng, -900.0, -130.0))
    draw.disc(pen, star, between(edit rng, 0.5, 1.4), "#ffffffa0")
  }

  for halo in 1..=3 {
    draw.disc(pen, colors.sun, 40.0 + 20.0 * F64(halo * halo), "#fff3d610")
  }

  draw.disc(pen, colors.sun, 40.0, "#fff3d6")
  for _ in 0..22 {
    cloud = at(between(edit rng, -900.0, 1300.0), between(edit rng, -640.0, -120.0))
    length = between(edit rng, 70.0, 190.0)
    draw.line(pen, [cloud, cloud + at(length, 0.0)], 12.0, "{colors.horizon}24")
    draw.line(
      pen,
      [cloud + at(40.0, 12.0), cloud + at(length + 55.0, 12.0)],
      12.0,
      "{colors.horizon}1a",
    )
  }
}

// Mesas stand on the horizon, and the gorge winds away from them toward the viewer.
fn paint_distance(pen: Pen, canyon: Canyon, colors: Light, edit rng: Rng) {
  draw.polygon(pen, mesas(edit rng, ground: 10.0, tallest: 120.0), "{colors.distance}48")
  draw.polygon(pen, mesas(edit rng, ground: 34.0, tallest: 85.0), "{colors.distance}70")
  for layer in 0..3 {
    middle = canyon.far_lip.x * (0.56 - 0.03 * F64(layer))
    for side in [-1.0, 1.0] {
      wall = gorge_wall(
        edit rng,
        middle,
        side,
        opening: 14.0 + 52.0 * F64(layer),
        top: 70.0 - 14.0 * F64(layer),
      )
      draw.polygon(pen, wall, "{colors.depths}58")
    }
  }
}

fn mesas(edit rng: Rng, ground: F64, tallest: F64) -> List<Vector> {
  var points: List<Vector> = [at(-3000.0, river_level)], x = -3000.0
  while x < 3000.0 {
    top = ground - between(edit rng, 0.35, 1.0) * tallest
    shoulder = (top + ground) / 2.0
    width = between(edit rng, 30.0, 170.0)
    points.extend([at(x, ground), at(x + 42.0, shoulder), at(x + 49.0, top)])
    x += 49.0 + width
    points.extend([at(x, top + 2.0), at(x + 8.0, shoulder), at(x + 54.0, ground)])
    x += between(edit rng, 70.0, 260.0)
  }

  points.push(at(x, river_level))
  points
}

// A wall steps down from `top` to the river, where it's `opening` to one side of `middle`.
fn gorge_wall(edit rng: Rng, middle: F64, side: F64, opening: F64, top: F64) -> List<Vector> {
  edge = middle + side * 3000.0
  var points: List<Vector> = [at(edge, top), at(edge, river_level)]
  var x = middle + side * opening, y = river_level
  while y > top {
    points.push(at(x, y))
    y = max(y - between(edit rng, 45.0, 95.0), top)
    x += side * between(edit rng, 2.0, 9.0)
    points.push(at(x, y + 9.0))
    x += side * between(edit rng, 8.0, 24.0)
  }

  points.push(at(x, top))
  points
}

fn paint_rock(pen: Pen, camera: Camera, rock: Rock, colors: Light, edit rng: Rng) {
  pen.save()
  draw.polygon(pen, rock.outline, colors.stone)
  pen.clip()
  paint_strata(pen, edit rng)
  draw.line(pen, rock.outline, 46.0, "{colors.shadow}22")
  draw.line(pen, rock.outline, 7.0, colors.rim)
  shade = ["{colors.shadow}00", "{colors.shadow}e0"]
  draw.wash(pen, camera, 0.0, river_level + 50.0, shade, runs_on: true)
  pen.restore()
}

fn paint_strata(pen: Pen, edit rng: Rng) {
  var y = -900.0, is_pale = false
  while y < river_level + 60.0 {
    thickness = between(edit rng, 7.0, 30.0)
    band =
      List.filled_by(60, step => at(F64(step) * 100.0 - 3000.0, y + between(edit rng, -5.0, 5.0)))
    draw.line(pen, band, thickness, if is_pale { "#ffe2b81c" } else { "#2a0f2424" })
    y += thickness + between(edit rng, 4.0, 26.0)
    is_pale = not is_pale
  }
}

fn paint_cactus(pen: Pen, root: Vector, height: F64, colors: Light) {
  limbs: List<List<Vector>> = [
    [at(0.0, -0.06), at(0.0, -1.0)],
    [at(0.0, -0.36), at(-0.26, -0.4), at(-0.27, -0.7)],
    [at(0.0, -0.52), at(0.25, -0.56), at(0.26, -0.82)],
  ]
  for limb in limbs {
    draw.line(pen, limb.map(point => root + point * height), height * 0.16, colors.plant)
  }
}
