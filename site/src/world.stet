// The robots' bodies in a canyon. The crew says who holds what, and this adds where they are.
import ./aim { volley_size }
import ./canyon { Canyon, far_rock, near_rock }
import ./crew { Crew, grip_limit }
import ./grips { Hand, Robot, RobotId, RockId, Roster, Status, crew_size }
import ./routes { Network, Routes }
import ./vector { Vector }
import ./ways { Place, has_way }

pub const tick_seconds = 1.0 / 60.0
pub const robot_radius = 11.0

// Lengths are from the middle of the robot, to the middle of a companion or to the face of a rock.
pub data Arm {
  length: F64 = 0.0,
  load: F64 = 0.0,  // This is in robots' weights, and is negative if the arm is being squashed.
  spot: Vector = Vector {},  // This is where the hand is, if it holds rock.
}

// What a climber is on, or is reaching for. On a rock, that's a place along its outline.
pub type Foothold = robot(RobotId) | rock(RockId, along: F64)

pub type Activity =
  | queuing
  | flying
  | holding
  | climbing(Foothold)
  | arrived(place: Int, tick: Int)
  | afloat(tick: Int)

pub data Body {
  activity: Activity = :queuing,
  position: Vector = Vector {},
  velocity: Vector = Vector {},
  left: Arm = Arm {},
  right: Arm = Arm {},
  rolled: Int = 0,       // This is how many ticks it has spent rolling over the bridge.
  dazed_until: Int = 0,  // It can't grab anything before this tick.
}

pub fn Body.arm(self, hand: Hand) -> edit Arm {
  match hand {
    :left => @left
    :right => @right
  }
}

// Something that's worth a spark or a sound.
pub type Happening = launch | grab | bounce | snap | volunteer | call | splash | arrival
pub data Event { kind: Happening, position: Vector }

pub type Bodies = List<Body> where it.size == crew_size

pub data World {
  canyon: Canyon,
  crew: Crew,
  bodies: Bodies,
  tick: Int = 0,
  events: List<Event> = [],  // These are the latest tick's.
}

spec fn status_of(activity: Activity) -> Status {
  match activity {
    :queuing | :flying | :climbing(_) => :waiting
    :holding => :linked
    :arrived(_, _) => :across
    :afloat(_) => :fallen
  }
}

// The bodies, which are what's drawn, tell the same story as the crew, which is what's counted.
pub spec fn World.is_consistent(self) -> Bool {
  every id in 0..crew_size { @crew.robots[id].status == status_of(@bodies[id].activity) }
}

// Whatever else has changed, this robot is doing what it was, with the same grips.
pub spec fn World.carries_on(self, before: World, id: RobotId) -> Bool {
  @crew.robots[id] == before.crew.robots[id]
    and identical(@bodies[id].activity, before.bodies[id].activity)
}

pub spec fn World.changes_only(self, before: World, id: RobotId) -> Bool {
  every other in 0..crew_size { other == id or @carries_on(before, other) }
}

pub spec fn World.has_same_activities(self, before: World) -> Bool {
  every id in 0..crew_size { identical(@bodies[id].activity, before.bodies[id].activity) }
}

pub spec fn World.adds_no_grips(self, before: World) -> Bool {
  every id in 0..crew_size, hand: Hand {
    if before.crew.robots[id].hold(hand) == :nothing { @crew.robots[id].hold(hand) == :nothing }
  }
}

pub spec fn World.has_way_across(self, from: Place) -> Bool {
  has_way(@crew.robots, from, far_rock)
}

pub spec fn World.has_route(self) -> Bool { @has_way_across(:rock(near_rock)) }

pub spec fn World.has_line(self) -> Bool {
  any id in 0..crew_size { @bodies[id].activity is :queuing }
}

pub spec fn World.has_climbers(self) -> Bool {
  any id in 0..crew_size { @bodies[id].activity is :climbing(_) }
}

pub spec fn World.is_overloaded(self, id: RobotId, hand: Hand) -> Bool {
  @bodies[id].arm(hand).load > grip_limit
}

// The grips that are left if every overloaded hand opens.
pub spec fn World.sound_grips(self) -> Roster {
  List.filled_by(crew_size, id => Robot {
    status: @crew.robots[id].status,
    left: if @is_overloaded(id, :left) { :nothing } else { @crew.robots[id].left },
    right: if @is_overloaded(id, :right) { :nothing } else { @crew.robots[id].right },
  })
}

pub fn World.new(canyon: Canyon) -> World {
  World { canyon, crew: Crew(), bodies: List.filled(crew_size, Body {}) }
}

pub fn World.ids_where(self, is_wanted: fn(Body) -> Bool) -> List<RobotId> {
  claim every id in 0..crew_size { result.has(id) == is_wanted(@bodies[id]) }

  var ids = List<RobotId>()
  for id in 0..crew_size {
    if is_wanted(@bodies[id]) { ids.push(id) }
  }

  ids
}

pub fn World.holders(self) -> List<RobotId> { @ids_where(body => body.activity is :holding) }
pub fn World.climbers(self) -> List<RobotId> { @ids_where(body => body.activity is :climbing(_)) }
pub fn World.flyers(self) -> List<RobotId> { @ids_where(body => body.activity is :flying) }

// The shortest ways to a rock, over the grips that the crew has now.
pub fn World.routes_to(self, goal: RockId) -> Routes {
  Routes(Network(@crew, @canyon.rocks.size), goal)
}

pub fn World.sways_slower_than(self, speed: F64) -> Bool {
  @holders().all(id => @bodies[id].velocity.length() < speed)
}

pub fn World.is_above_far_ledge(self, id: RobotId) -> Bool {
  @bodies[id].position.x >= @canyon.far_lip.x and @bodies[id].position.y <= @canyon.far_lip.y
}

pub fn World.is_dazed(self, id: RobotId) -> Bool { @tick < @bodies[id].dazed_until }

pub fn World.throw(edit self, id: RobotId, position: Vector, velocity: Vector) {
  @bodies[id] = Body { activity: :flying, position, velocity }
}

pub fn World.report(edit self, kind: Happening, id: RobotId) {
  @events.push(Event { kind, position: @bodies[id].position })
}

pub fn World.arrive(edit self, id: RobotId) {
  @bodies[id].activity = :arrived(place: @crew.tally().across, tick: @tick)
  @crew.arrive(id)
  @report(:arrival, id)
}

pub fn World.fall(edit self, id: RobotId) {
  @bodies[id].activity = :afloat(tick: @tick)
  @crew.fall(id)
  @report(:splash, id)
}

pub fn World.next_in_line(self) -> RobotId? {
  claim if result is some(id) { @bodies[id].activity is :queuing }

  @ids_where(body => body.activity is :queuing).last()
}

pub fn World.line_size(self) -> Int { @bodies.count(body => body.activity is :queuing) }
pub fn World.next_volley_size(self) -> Int { min(@line_size(), volley_size) }

// The far end of an arm, unless its hand is empty.
pub fn World.hand_position(self, id: RobotId, hand: Hand) -> Vector? {
  match @crew.robots[id].hold(hand) {
    :nothing => none
    :rock(_) => @bodies[id].arm(hand).spot
    :robot(other) => @bodies[other].position
  }
}
