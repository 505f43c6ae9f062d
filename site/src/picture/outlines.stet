// The bridge that a hint foresees. Its robots are hollow and have no faces, unlike any real one.
import browser
import math { tau }
import ../grips { Hand }
import ../world { World, robot_radius }
import ./crowd
import ./pen { Pen }
import ./robot { ink }

pub fn paint(pen: Pen, world: World) {
  pen.begin_path()
  for id in world.holders() {
    center = world.bodies[id].position
    pen.move_to(center.x + robot_radius, center.y)
    pen.arc(center.x, center.y, robot_radius, 0, tau)
    for hand in Hand.all {
      end = crowd.grip_point(world, id, hand) else continue
      start = center.moved_toward(end, robot_radius)
      pen.move_to(start.x, start.y)
      pen.line_to(end.x, end.y)
    }
  }

  // A dark rim keeps them in sight against the sun.
  pen.line_width = 4.5
  pen.stroke_style = "{ink}90"
  pen.stroke()
  pen.line_width = 2.4
  pen.stroke_style = "#ffffff"
  pen.stroke()
}
