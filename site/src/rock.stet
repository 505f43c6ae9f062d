// The shape of a rock, and where things touch it.
import ./vector { Vector }

// The corners go clockwise, and a last edge that's out of sight joins the two ends.
pub data Rock { outline: List<Vector> }

// The place on a rock's face that's nearest to some point.
pub data Contact {
  point: Vector,
  along: F64,  // How far the place is round the outline, from its first corner.
  outward: Vector,
  gap: F64,  // This is negative if the point is inside the rock.
}

pub fn Rock.nearest(self, to: Vector) -> Contact {
  var point = @outline[0], along = 0.0, gap = F64.infinity(), walked = 0.0
  for corner in 1..@outline.size {
    start = @outline[corner - 1]
    edge = @outline[corner] - start
    length = edge.length()
    share = ((to - start).dot(edge) / (length * length)).clamp(0.0, 1.0)
    candidate = start + edge * share
    distance = to.distance_to(candidate)
    if distance < gap {
      (point, along, gap) = (candidate, walked + length * share, distance)
    }

    walked += length
  }

  side = if @contains(to) { -1.0 } else { 1.0 }
  Contact { point, along, outward: (to - point).direction() * side, gap: gap * side }
}

// A line from a point that's inside crosses the outline an odd number of times.
pub fn Rock.contains(self, point: Vector) -> Bool {
  var is_inside = false, start = @outline[@outline.size - 1]
  for end in @outline {
    if (start.y > point.y) != (end.y > point.y) {
      crossing = start.x + (end.x - start.x) * (point.y - start.y) / (end.y - start.y)
      if point.x < crossing { is_inside = not is_inside }
    }

    start = end
  }

  is_inside
}

// The point that's `along` the outline and `height` out from the face.
pub fn Rock.point_at(self, along: F64, height: F64 = 0.0) -> Vector {
  var left = max(along, 0.0)
  for corner in 1..@outline.size {
    start = @outline[corner - 1]
    edge = @outline[corner] - start
    if left <= edge.length() {
      heading = edge.direction()
      return start + heading * left + Vector { x: heading.y, y: -heading.x } * height
    }

    left -= edge.length()
  }

  @outline[@outline.size - 1]
}
