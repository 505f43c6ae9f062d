// Drawn sequences of all the player's actions, against plain models. Each part has its own tests.
import ./aim { nearest_aim }
import ./attempt { Snapshot }
import ./support/volleys { into_river, onto_near_lip }

// `deliver` passes on the answer to the latest question, however out of date that has become.
type Move =
  | ask(is_helpful: Bool)
  | deliver
  | nudge
  | keep_aim
  | launch
  | take_back
  | start_over
  | visit
  | watch
  | wait(ticks: u8)
  | rest

type Moves = List<Move> where it.size <= 16

fn Sitting.make(edit self, move: Move) {
  match move {
    :nudge => @set_aim(nearest_aim(45, 37, (@shown.aim.spread + 1) % 20))
    :keep_aim => @set_aim(copy @shown.aim)
    :launch => @launch()
    :take_back => @take_back()
    :start_over => @start_over()
    :visit => @visit(:high_road)
    :watch => @watch()
    :wait(ticks) => _ = @run(ticks)
    :rest => _ = @run(400)
    :ask(_) | :deliver => {}
  }
}

test "whatever the player does, hints change no game, show only when they should and mark only their own" (
  moves: Moves,
) {
  set_time_limit(5m)
  var helped = after_volleys(1), alone = copy helped, pending: Answer? = none
  var is_wanted = false, is_marked = false, is_aside_marked = false
  for move in [Move.ask(is_helpful: true)] + moves + [Move.deliver, :rest] {
    match move {
      :ask(is_helpful) => {
        if alone.can_launch() {
          is_wanted = true
          pending = helped.answer_with(if is_helpful { onto_near_lip } else { into_river })
        }

        helped.ask()
      }
      :deliver => if pending is some(answer) { helped.hear(answer) }
      :nudge => is_wanted = false
      :launch => if alone.can_launch() { is_wanted = false }
      :take_back => {
        if alone.can_take_back() { is_wanted = false }
        if alone.set_aside is not none { is_marked = is_aside_marked }
      }
      :start_over | :visit | :watch => {
        if alone.set_aside is none { is_aside_marked = is_marked }
        (is_wanted, is_marked) = (false, false)
      }
      :keep_aim | :wait(_) | :rest => {}
    }

    helped.make(move)
    alone.make(move)
    if helped.hint() is some(offered) {
      expect helped.shown.game.is_at_rest() and helped.shown.aim == offered.aim
      expect outlook.of(helped.shown.game, offered.aim).then.world.crew == offered.then.world.crew
      is_marked = is_marked or not helped.shown.game.was_bridged
      alone.set_aim(offered.aim)
    }

    is_wanted = is_wanted and not alone.shown.game.is_bridged
    expect (helped.requests.asking != :not_asked) == is_wanted
      and helped.shown.with_hints == is_marked
    expect helped.snapshot() == alone.snapshot() and helped.shown.aim == alone.shown.aim
    expect helped.set_aside?.game == alone.set_aside?.game
  }
}

type Turn = move(Move) | start_choosing | stop_choosing | click(place: u8) | click_on_sky
type Turns = List<Turn> where it.size <= 24

// The model keeps the earlier games in a plain list.
test "whatever the player does, choosing ends when it should and Z goes back a step at a time" (
  turns: Turns,
) {
  set_time_limit(5m)
  var sitting = after_volleys(0), earlier = [sitting.snapshot()].list()
  var set_aside = List<Snapshot>(), is_choosing = false
  sitting.launch()
  _ = sitting.come_to_rest()
  for turn in [Turn.start_choosing, :click(0), :start_choosing] + turns {
    before = copy sitting
    linked = before.shown.game.world.holders()
    match turn {
      :start_choosing => {
        sitting.start_choosing()
        is_choosing = is_choosing or (before.can_launch() and linked.size > 0)
      }
      :stop_choosing => sitting.end_choosing_or_refusal()
      :click_on_sky => expect sitting.choose(Vector { y: -200.0 }, reach: 24.0) is none
      :click(place) => if linked.size > 0 and sitting.click_on(linked[place % linked.size]) {
        expect is_choosing and sitting.shown.aim == before.shown.aim
        earlier.push(before.snapshot())
        is_choosing = false
        continue
      }
      :move(move) => sitting.make(move)
    }

    if turn is not :move(_) { expect sitting.shown == before.shown }
    match turn {
      :move(:launch) => if before.can_launch() { earlier.push(before.snapshot()) }
      :move(:start_over | :visit | :watch) => {
        if before.set_aside is none { set_aside = earlier }
        earlier = []
      }
      :move(:take_back) => if before.set_aside is not none {
        earlier = set_aside
      } else {
        expect sitting.snapshot() == (earlier.pop() else before.snapshot())
      }
      else => {}
    }

    goes_on = turn is :start_choosing | :move(:keep_aim | :wait(_) | :rest | :ask(_) | :deliver)
    is_choosing = is_choosing and goes_on
    expect (sitting.requests.calling == :choosing) == is_choosing
  }
}
