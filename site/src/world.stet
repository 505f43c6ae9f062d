// The robots' bodies in a canyon. The crew says who holds what, and this adds where they are.
import ./canyon { Canyon }
import ./crew { Crew }
import ./grips { Hand, RobotId, crew_size }
import ./vector { Vector }

pub const ticks_per_second = 60
pub const tick_seconds = 1.0 / 60.0
pub const robot_radius = 10.0

// Lengths are from the middle of the robot, to the middle of a companion or to the face of a rock.
pub data Arm {
  length: F64 = 0.0,
  load: F64 = 0.0,           // This is in robots' weights.
  spot: Vector = Vector {},  // This is where the hand is, if it holds rock.
}

pub type Activity = queuing | flying | holding | finished

pub data Body {
  activity: Activity = :queuing,
  position: Vector = Vector {},
  velocity: Vector = Vector {},
  left: Arm = Arm {},
  right: Arm = Arm {},
}

pub fn Body.arm(self, hand: Hand) -> edit Arm {
  match hand {
    :left => @left
    :right => @right
  }
}

pub data World { canyon: Canyon, crew: Crew, bodies: List<Body> }

pub fn World.new(canyon: Canyon) -> World {
  World { canyon, crew: Crew(), bodies: List.filled(crew_size, Body {}) }
}

pub fn World.ids_where(self, is_wanted: fn(Body) -> Bool) -> List<RobotId> {
  var ids = List<RobotId>()
  for id in 0..crew_size {
    if is_wanted(@bodies[id]) { ids.push(id) }
  }

  ids
}

pub fn World.holders(self) -> List<RobotId> { @ids_where(body => body.activity is :holding) }
pub fn World.flyers(self) -> List<RobotId> { @ids_where(body => body.activity is :flying) }

pub fn World.throw(edit self, id: RobotId, position: Vector, velocity: Vector) {
  @bodies[id] = Body { activity: :flying, position, velocity }
}
