import ./advice
import ./aim { nearest_aim }
import ./attempt { Snapshot }
import ./grips { RobotId }
import ./plans
import ./support/games { down, furthest, game_after, game_with_torn_route, right }
import ./support/volleys {
  closing_volley, hanging_by_one, into_river, onto_near_lip, torn_by_a_call,
}

type Detour = start_over | visit(Site) | watch | aim(Aim) | wait(ticks: u8)
type Detours = List<Detour> where it.size <= 8

fn Sitting.run(edit self, ticks: Int) -> List<Score> {
  var scores = List<Score>()
  for _ in 0..ticks {
    if @advance() is some(earned) { scores.push(earned) }
  }

  scores
}

// All that taking back has to restore.
fn Sitting.snapshot(self) -> Snapshot {
  Snapshot { game: @shown.game, latest_step: @shown.latest_step }
}

// Plays First Gap's plan for this many ticks, with five seconds for each volley.
fn playing_for(ticks: Int) -> Sitting {
  var sitting = Sitting()
  for tick in 0..ticks {
    if tick % 300 == 0 and plans.for_site(:first_gap).get(tick / 300) is some(planned) {
      sitting.set_aim(planned)
      sitting.launch()
    }

    _ = sitting.advance()
  }

  sitting
}

type Tick = Int where 1 <= it <= 1500

test "a game that's brought back plays on as if it had never been left" (
  left_at: Tick,
  detours: Detours,
) {
  set_time_limit(2m)
  var stayed = playing_for(left_at), wandered = copy stayed
  wandered.start_over()
  for detour in detours {
    match detour {
      :start_over => wandered.start_over()
      :visit(site) => wandered.visit(site)
      :watch => wandered.watch()
      :aim(wanted) => wandered.set_aim(wanted)
      :wait(ticks) => expect wandered.run(ticks) == []
    }
  }

  wandered.take_back()
  expect wandered == stayed
  expect wandered.run(300) == stayed.run(300) and wandered == stayed
}

test "a game with no volley, one that's over and a watched one aren't set aside" {
  var fresh = Sitting()
  var taken_back = playing_for(100)
  var over = playing_for(3000)
  var watched = Sitting()
  taken_back.take_back()
  watched.watch()
  _ = watched.run(600)
  expect over.shown.game.phase == :over and watched.shown.game.volleys > 0
  var sitting = each(fresh, taken_back, over, watched)
  sitting.visit(:needle)
  expect not sitting.can_take_back()
}

fn Sitting.come_to_rest(edit self) -> List<Score> {
  var scores = List<Score>()
  while not @shown.game.is_at_rest() { scores.extend(@run(1)) }
  scores
}

// Plays the first volleys of a canyon's plan, each from rest.
fn after_volleys(count: Int, site: Site = :first_gap) -> Sitting {
  var sitting = Sitting()
  sitting.visit(site)
  _ = sitting.come_to_rest()
  for planned in plans.for_site(site)[..count] {
    sitting.set_aim(planned)
    sitting.launch()
    _ = sitting.come_to_rest()
  }

  sitting
}

// This stands in for the search, which is slow.
fn Sitting.answer_with(self, proposed: Aim) -> Answer {
  var game = copy @shown.game
  while not game.is_at_rest() and not game.is_bridged { game.advance() }
  Answer(game, proposed)
}

test "an answer waits for the bridge to come to rest, and only then moves the aim and marks the game" {
  var sitting = after_volleys(0)
  sitting.launch()
  while not sitting.can_launch() { _ = sitting.advance() }
  sitting.ask()
  sitting.hear(sitting.answer_with(onto_near_lip))
  expect not sitting.shown.game.is_at_rest()
  while not sitting.shown.game.is_at_rest() {
    expect sitting.requests.asking == :looking and sitting.hint() is none
    expect sitting.shown.aim != onto_near_lip and not sitting.shown.with_hints
    _ = sitting.advance()
  }

  expect sitting.hint()?.aim == onto_near_lip and sitting.shown.aim == onto_near_lip
  expect sitting.shown.with_hints and sitting.shown.game.volleys == 1
}

test "asking again answers at once, until the game has changed" {
  var sitting = after_volleys(2)
  sitting.ask()
  sitting.hear(sitting.answer_with(closing_volley))
  sitting.start_over()
  sitting.take_back()
  sitting.set_aim(into_river)
  _ = sitting.run(500)
  sitting.ask()
  expect sitting.hint()?.aim == closing_volley and sitting.shown.aim == closing_volley

  sitting.take_back()
  sitting.ask()
  expect sitting.requests.asking == :looking
}

test "a bridge that sags into a route ends the search, for free" {
  var sitting = after_volleys(3, site: :needle)
  sitting.set_aim(Aim(39, 100, 21))
  sitting.launch()
  while not sitting.can_launch() { _ = sitting.advance() }
  sitting.ask()
  sitting.hear(hint.find(sitting.shown.game))
  expect sitting.requests.asking == :looking
  while not sitting.shown.game.was_bridged { _ = sitting.advance() }
  expect sitting.requests.asking == :not_asked
  expect sitting.come_to_rest().last()?.stars(:needle) == 3
}

test "a hint after the first route is free" {
  set_time_limit(2m)
  var sitting = Sitting()
  sitting.shown.game = game_with_torn_route(in_line: 22)
  sitting.ask()
  sitting.hear(hint.find(sitting.shown.game))
  expect sitting.hint() is not none and not sitting.shown.with_hints

  var scores = List<Score>()
  while sitting.can_launch() {
    sitting.launch()
    scores.extend(sitting.come_to_rest())
  }

  expect scores.last()?.meets(:par, :first_gap) == true
}

fn Sitting.click_on(edit self, id: RobotId) -> Bool {
  @choose(copy @shown.game.world.bodies[id].position, reach: 1.0) is not none
}

fn Sitting.call(edit self, id: RobotId) -> Bool {
  @start_choosing()
  @click_on(id)
}

test "taking back a call gives exactly the game before it, whether that was at rest or swaying" {
  var sitting = after_volleys(1)
  sitting.set_aim(onto_near_lip)
  sitting.launch()
  while not sitting.can_launch() { _ = sitting.advance() }
  _ = sitting.run(each(0, 30, 500))
  var uncalled = copy sitting
  expect sitting.call(furthest(sitting.shown.game.world, down))
  expect sitting.shown.aim == onto_near_lip and sitting.requests.calling == :not_calling
  _ = sitting.run(each(0, 500))
  sitting.take_back()
  expect sitting.snapshot() == uncalled.snapshot()

  sitting.take_back()
  uncalled.take_back()
  expect sitting.snapshot() == uncalled.snapshot()
}

test "over a thousand volleys and calls can all be taken back" {
  set_time_limit(3m)
  var sitting = after_volleys(0), steps = 0
  start = sitting.snapshot()
  sitting.set_aim(onto_near_lip)
  while steps <= 1100 {
    if sitting.can_call_back() {
      expect sitting.shown.game.world.holders().any(id => sitting.call(id))
    } else {
      sitting.launch()
      while not sitting.can_launch() { _ = sitting.advance() }
    }

    steps += 1
  }

  for _ in 0..steps { sitting.take_back() }
  expect sitting.snapshot() == start and not sitting.can_take_back()
}

test "a call is refused if others hang by the robot, and nobody else is taken in its place" {
  var sitting = Sitting()
  sitting.shown.game = game_after(:first_gap, hanging_by_one)
  before = copy sitting.shown
  sitting.start_choosing()
  expect sitting.choose(before.game.world.bodies[99].position, reach: 100.0) is none
  expect sitting.requests.calling == :refused(:holds_others_up) and sitting.shown == before
}

test "a call can tear a strained bridge, and the next is refused while robots are in the air" {
  var sitting = Sitting()
  sitting.shown.game = game_after(:high_road, torn_by_a_call)
  whole = sitting.snapshot()
  expect sitting.call(89)
  sitting.start_choosing()
  while sitting.can_launch() and not sitting.shown.game.is_at_rest() { _ = sitting.advance() }
  torn = copy sitting.shown
  expect not sitting.click_on(furthest(torn.game.world, right))
  expect sitting.requests.calling == :refused(:robots_in_the_air) and sitting.shown == torn

  _ = sitting.come_to_rest()
  expect sitting.shown.game.world.crew.tally().fallen == 3
  sitting.take_back()
  expect sitting.snapshot() == whole
}

type Errand = choosing | refused | looking

test "a tear is announced whatever the player is in the middle of, and only while it lasts" {
  (errand, reply) = each(
    (Errand.choosing, "Choose a robot to call back."),
    (Errand.refused, "There's no linked robot there."),
    (Errand.looking, "Looking for a volley…"),
  )

  var sitting = Sitting()
  sitting.shown.game = game_after(:high_road, torn_by_a_call)
  expect sitting.call(89)
  if errand == :looking { sitting.ask() } else { sitting.start_choosing() }
  if errand == :refused { _ = sitting.choose(Vector { y: -900.0 }, reach: 24.0) }
  while sitting.can_launch() and not sitting.shown.game.is_at_rest() { _ = sitting.advance() }
  expect not sitting.can_launch()
  while not sitting.can_launch() {
    expect advice.for_sitting(sitting) == "The bridge has torn! {reply}"
    _ = sitting.advance()
  }

  expect advice.for_sitting(sitting) == reply
}

test "a bridge that sags into a route ends the choosing" {
  var sitting = after_volleys(3, site: :needle)
  sitting.set_aim(Aim(39, 100, 21))
  sitting.launch()
  while not sitting.can_launch() { _ = sitting.advance() }
  sitting.start_choosing()
  while not sitting.shown.game.was_bridged {
    expect sitting.requests.calling == :choosing
    _ = sitting.advance()
  }

  expect sitting.requests.calling == :not_calling
}

test "choosing ends a search for free, and asking ends the choosing" {
  var sitting = after_volleys(2)
  sitting.ask()
  sitting.start_choosing()
  sitting.hear(sitting.answer_with(closing_volley))
  expect sitting.requests.calling == :choosing and sitting.shown.aim == onto_near_lip
  expect sitting.requests.asking == :not_asked and not sitting.shown.with_hints

  sitting.ask()
  expect sitting.requests.calling == :not_calling and sitting.requests.asking == :looking
}

test "a hint outlasts a refused call, but is dropped by one that's carried out" {
  var sitting = after_volleys(2)
  sitting.ask()
  sitting.hear(sitting.answer_with(closing_volley))
  sitting.start_choosing()
  expect sitting.choose(Vector { y: -200.0 }, reach: 24.0) is none
  expect sitting.hint()?.aim == closing_volley

  expect sitting.call(furthest(sitting.shown.game.world, down))
  expect sitting.hint() is none and sitting.shown.aim == closing_volley and sitting.shown.with_hints
  _ = sitting.come_to_rest()
  sitting.ask()
  expect sitting.requests.asking == :looking
}

// `deliver` passes on the answer to the latest question, however out of date that has become.
type Move =
  | ask(is_helpful: Bool)
  | deliver
  | nudge
  | keep_aim
  | launch
  | take_back
  | start_over
  | visit
  | watch
  | wait(ticks: u8)
  | rest

type Moves = List<Move> where it.size <= 16

fn Sitting.make(edit self, move: Move) {
  match move {
    :nudge => @set_aim(nearest_aim(45, 37, (@shown.aim.spread + 1) % 20))
    :keep_aim => @set_aim(copy @shown.aim)
    :launch => @launch()
    :take_back => @take_back()
    :start_over => @start_over()
    :visit => @visit(:high_road)
    :watch => @watch()
    :wait(ticks) => _ = @run(ticks)
    :rest => _ = @run(400)
    :ask(_) | :deliver => {}
  }
}

test "whatever the player does, hints change no game, show only when they should and mark only their own" (
  moves: Moves,
) {
  set_time_limit(5m)
  var helped = after_volleys(1), alone = copy helped, pending: Answer? = none
  var is_wanted = false, is_marked = false, is_aside_marked = false
  for move in [Move.ask(is_helpful: true)] + moves + [Move.deliver, :rest] {
    match move {
      :ask(is_helpful) => {
        if alone.can_launch() {
          is_wanted = true
          pending = helped.answer_with(if is_helpful { onto_near_lip } else { into_river })
        }

        helped.ask()
      }
      :deliver => if pending is some(answer) { helped.hear(answer) }
      :nudge => is_wanted = false
      :launch => if alone.can_launch() { is_wanted = false }
      :take_back => {
        if alone.can_take_back() { is_wanted = false }
        if alone.set_aside is not none { is_marked = is_aside_marked }
      }
      :start_over | :visit | :watch => {
        if alone.set_aside is none { is_aside_marked = is_marked }
        (is_wanted, is_marked) = (false, false)
      }
      :keep_aim | :wait(_) | :rest => {}
    }

    helped.make(move)
    alone.make(move)
    if helped.hint() is some(offered) {
      expect helped.shown.game.is_at_rest() and helped.shown.aim == offered.aim
      expect outlook.of(helped.shown.game, offered.aim).then.world.crew == offered.then.world.crew
      is_marked = is_marked or not helped.shown.game.was_bridged
      alone.set_aim(offered.aim)
    }

    is_wanted = is_wanted and not alone.shown.game.is_bridged
    expect (helped.requests.asking != :not_asked) == is_wanted
      and helped.shown.with_hints == is_marked
    expect helped.snapshot() == alone.snapshot() and helped.shown.aim == alone.shown.aim
    expect helped.set_aside?.game == alone.set_aside?.game
  }
}

type Turn = move(Move) | start_choosing | stop_choosing | click(place: u8) | click_on_sky
type Turns = List<Turn> where it.size <= 24

// The model keeps the earlier games in a plain list.
test "whatever the player does, choosing ends when it should and Z goes back a step at a time" (
  turns: Turns,
) {
  set_time_limit(5m)
  var sitting = after_volleys(0), earlier = [sitting.snapshot()].list()
  var set_aside = List<Snapshot>(), is_choosing = false
  sitting.launch()
  _ = sitting.come_to_rest()
  for turn in [Turn.start_choosing, :click(0), :start_choosing] + turns {
    before = copy sitting
    linked = before.shown.game.world.holders()
    match turn {
      :start_choosing => {
        sitting.start_choosing()
        is_choosing = is_choosing or (before.can_launch() and linked.size > 0)
      }
      :stop_choosing => sitting.end_choosing_or_refusal()
      :click_on_sky => expect sitting.choose(Vector { y: -200.0 }, reach: 24.0) is none
      :click(place) => if linked.size > 0 and sitting.click_on(linked[place % linked.size]) {
        expect is_choosing and sitting.shown.aim == before.shown.aim
        earlier.push(before.snapshot())
        is_choosing = false
        continue
      }
      :move(move) => sitting.make(move)
    }

    if turn is not :move(_) { expect sitting.shown == before.shown }
    match turn {
      :move(:launch) => if before.can_launch() { earlier.push(before.snapshot()) }
      :move(:start_over | :visit | :watch) => {
        if before.set_aside is none { set_aside = earlier }
        earlier = []
      }
      :move(:take_back) => if before.set_aside is not none {
        earlier = set_aside
      } else {
        expect sitting.snapshot() == (earlier.pop() else before.snapshot())
      }
      else => {}
    }

    goes_on = turn is :start_choosing | :move(:keep_aim | :wait(_) | :rest | :ask(_) | :deliver)
    is_choosing = is_choosing and goes_on
    expect (sitting.requests.calling == :choosing) == is_choosing
  }
}
