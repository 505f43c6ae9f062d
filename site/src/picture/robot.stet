// One robot, and one arm.
import browser
import ../crew { grip_limit }
import ../grips { Status }
import ../vector { Vector, at }
import ../world { robot_radius }
import ./pen as draw { Pen }

pub const ink = "#1b1230"

pub type Mood = calm | blinking | straining | startled | happy

// The tally in style.css has the same colors.
table shell_color(status: Status) -> Str {
  :waiting => "#ffc94d"
  :linked  => "#62dcd8"
  :across  => "#b6f078"
  :fallen  => "#a9a6cf"
}

pub data Pose { position: Vector, status: Status, mood: Mood, tilt: F64 = 0.0, size: F64 = 1.0 }

pub fn paint(pen: Pen, pose: Pose) {
  pen.save()
  pen.translate(pose.position.x, pose.position.y)
  pen.rotate(pose.tilt)
  pen.scale(pose.size, pose.size)
  draw.line(pen, [at(0.0, -10.0), at(0.0, -15.0)], 1.6, ink)
  draw.disc(pen, at(0.0, -15.5), 2.0, "#ff7d6b")
  draw.disc(pen, Vector {}, robot_radius, shell_color(pose.status))
  pen.line_width = 1.5
  pen.stroke_style = ink
  pen.stroke()
  draw.line(pen, [at(-3.8, -1.5), at(3.8, -1.5)], 8.6, ink)
  paint_eyes(pen, pose.mood)
  pen.restore()
}

// Each is the right eye, as a line through three points, and the left eye mirrors it.
table eye(mood: Mood) -> [Vector; 3] {
  :calm      => [at(3.2, -2.6), at(3.2, -1.5), at(3.2, -0.4)]
  :blinking  => [at(2.2, -1.2), at(3.2, -1.2), at(4.2, -1.2)]
  :straining => [at(4.8, -3.4), at(2.0, -1.5), at(4.8, 0.4)]
  :startled  => [at(3.3, -1.9), at(3.3, -1.5), at(3.3, -1.1)]
  :happy     => [at(1.7, -0.6), at(3.3, -2.8), at(4.9, -0.6)]
}

table eye_width(mood: Mood) -> F64 {
  :calm     => 2.4
  :startled => 4.2
  else      => 1.5
}

fn paint_eyes(pen: Pen, mood: Mood) {
  pen.begin_path()
  for side in [-1.0, 1.0] {
    for index, point in eye(mood) {
      if index == 0 {
        pen.move_to(point.x * side, point.y)
      } else {
        pen.line_to(point.x * side, point.y)
      }
    }
  }

  pen.line_width = eye_width(mood)
  pen.stroke_style = "#ffffff"
  pen.stroke()
}

// An arm goes from white through amber to red as it nears its limit.
pub fn arm_color(load: F64) -> Str {
  share = load / grip_limit
  if share > 0.7 { "#ff4040" } else if share > 0.4 { "#ffa53d" } else { "#eef0ff" }
}

// The elbow bends when the arm has little to bear, and straightens as it's pulled.
pub fn paint_arm(pen: Pen, shoulder: Vector, hand: Vector, load: F64) {
  heading = (hand - shoulder).direction()
  bend = 3.5 * (1.0 - load / grip_limit * 4.0).clamp(0.0, 1.0)
  elbow = shoulder + (hand - shoulder) * 0.68 + at(-heading.y, heading.x) * bend
  draw.line(pen, [shoulder, elbow, hand], 5.6, ink)
  pen.line_width = 3.2
  pen.stroke_style = arm_color(load)
  pen.stroke()
}

pub fn paint_hand(pen: Pen, hand: Vector, load: F64) {
  draw.disc(pen, hand, 3.3, arm_color(load))
  pen.line_width = 1.1
  pen.stroke_style = ink
  pen.stroke()
}

expect arm_color(0.0) == arm_color(-grip_limit)
expect [0.0, 60.0, 110.0].map(load => Text(arm_color(load))) == ["#eef0ff", "#ffa53d", "#ff4040"]
