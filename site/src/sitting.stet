// One sitting at the page, in which the player plays, takes volleys back, moves on and watches.
import ./aim { Aim }
import ./attempt { Attempt }
import ./calls
import ./canyon { Site }
import ./game { Game }
import ./hint { Answer }
import ./outlook { Outlook }
import ./score { Score }
import ./vector { Vector }

// What the player has asked for, and how far each has got. Both are about the bridge and the aim as
// they stand, so an action that moves on from those drops them together.
pub data Requests { asking: Asking, calling: Calling }
const no_requests = Requests { asking: :not_asked, calling: :not_calling }

// Whether the player has asked for a hint, and hasn't done anything since to drop it.
pub type Asking = not_asked | looking | answered

// Whether the player is choosing a robot to call back, or has just been refused one.
pub type Calling = not_calling | choosing | refused(Refusal)
pub type Refusal = nobody_there | holds_others_up | robots_in_the_air

pub type Sitting {
  pub readonly shown: Attempt,
  // While this is true the page plays the canyon's plan, and the player only looks on.
  pub readonly is_watching: Bool = false,
  pub readonly set_aside: Attempt? = none,
  pub readonly requests: Requests = no_requests,
}
  // Calls are unlimited, so there's no telling how many steps there will be to take back.
  claim @shown.history.max_steps == Size.largest()
  claim if @set_aside is some(left) { left.history.max_steps == Size.largest() }
  // The player has only one game in progress, so setting one aside never displaces another.
  claim if @set_aside is not none { @is_watching or @shown.game.volleys == 0 }
  // A game that's set aside stays just as it was, until the player returns to it or launches.
  claim every pub method {
    if old @set_aside is some(left) {
      has_returned = identical(@shown, left)
      has_launched = not old @is_watching and @shown.game.volleys > 0
      identical(@set_aside, old @set_aside) or (not @is_watching and (has_returned or has_launched))
    }
  }
  // A watched solution never becomes the player's game, whether on show or set aside.
  claim every pub method {
    if old @is_watching {
      (@set_aside is none or identical(@set_aside, old @set_aside))
        and (@is_watching or @shown.game.volleys == 0 or identical(some(@shown), old @set_aside))
    }
  }
  // The answer on show is for the bridge on show, which is at rest, and the launcher is set to its
  // volley. One that comes before the first route has marked the game.
  claim if @requests.asking == :answered {
    @shown.answer is some(answer)
      and answer.is_for(@shown.game)
      and if answer.hint is some(offered) {
        @shown.aim == offered.aim and (@shown.with_hints or @shown.game.was_bridged)
      }
  }
  claim if @is_watching { @requests.asking == :not_asked }
  // Nobody chooses a robot in a watched game, while another is set aside, or while a hint might yet
  // move the aim.
  claim if @requests.calling == :choosing {
    not @is_watching and @set_aside is none and @requests.asking != :looking
  }
  // No request outlasts a step that's made or taken back, whichever action does that.
  claim every pub method {
    identical(@shown.history, old @shown.history) or @requests == no_requests
  }
  // Only a hint marks a game, and the mark only leaves the page when the game does.
  claim every pub method {
    if @shown.with_hints != old @shown.with_hints and not identical(some(@shown), old @set_aside) {
      if @shown.with_hints {
        @hint() is not none and not @shown.game.was_bridged
      } else {
        Attempt.new returned _
      }
    }
  }

// The player's own game, wherever it is, if it has a volley and isn't over.
spec fn Sitting.game_in_progress(self) -> Attempt? {
  if @is_watching or @shown.game.volleys <= 0 or @shown.game.phase == :over {
    @set_aside
  } else {
    @shown
  }
}

pub fn Sitting.new() -> Sitting { Sitting { shown: Attempt(:first_gap) } }

pub fn Sitting.visit(edit self, site: Site) {
  claim identical(@set_aside, old @game_in_progress())
  claim @requests == no_requests and not @shown.with_hints

  left = replace(edit @shown, Attempt(site))
  if not @is_watching and left.game.volleys > 0 and left.game.phase != :over { @set_aside = left }
  @is_watching = false
  @requests = no_requests
}

pub fn Sitting.start_over(edit self) {
  claim identical(@set_aside, old @game_in_progress())
  claim @requests == no_requests and not @shown.with_hints

  @visit(@shown.game.site)
}

pub fn Sitting.watch(edit self) {
  claim identical(@set_aside, old @game_in_progress())

  @start_over()
  @is_watching = true
}

pub fn Sitting.set_aim(edit self, wanted: Aim) {
  claim @shown.aim == old @shown.aim or @requests == no_requests

  if @is_watching or wanted == @shown.aim { return }
  @shown.aim = wanted
  @requests = no_requests
}

pub fn Sitting.can_launch(self) -> Bool { @shown.game.phase == :aiming and not @is_watching }

pub fn Sitting.launch(edit self) {
  claim if old @can_launch() {
    @set_aside is none and @requests == no_requests
  } else {
    identical(self, old self)
  }

  if not @can_launch() { return }
  @set_aside = none
  @requests = no_requests
  @shown.launch()
}

// A game that has a volley has none set aside, so Z after a call can only mean that call.
pub fn Sitting.can_call_back(self) -> Bool {
  @can_launch() and @shown.game.volleys > 0 and not @shown.game.world.holders().is_empty()
}

// This ends a search, or its answer could move the aim while the player chooses.
pub fn Sitting.start_choosing(edit self) {
  claim identical(@shown, old @shown)
  claim if old @can_call_back() {
    @requests.calling == :choosing
  } else {
    identical(self, old self)
  }

  if not @can_call_back() { return }
  @requests.calling = :choosing
  if @requests.asking == :looking { @requests.asking = :not_asked }
}

pub fn Sitting.end_choosing_or_refusal(edit self) { @requests.calling = :not_calling }

// Calls back the nearest linked robot within reach. Returns where it was, if that was carried out.
pub fn Sitting.choose(edit self, point: Vector, reach: F64) -> Vector? {
  claim @requests.calling != :choosing and @shown.aim == old @shown.aim
  claim @shown.with_hints == old @shown.with_hints
  claim if old @requests.calling != :choosing { identical(self, old self) }
  claim (result is not none) == (Game.call_back returned true)

  // A call that isn't carried out changes nothing but the reason that's on show.
  claim if result is none {
    identical(self, Sitting {
      ..old self,
      requests: Requests { ..old @requests, calling: @requests.calling },
    })
  }

  claim if result is none and old @requests.calling == :choosing {
    @requests.calling is :refused(_)
  }

  // One that is can be taken back, to exactly the game before it.
  claim if result is not none { identical(after_take_back(self).shown.game, old @shown.game) }
  claim if result is not none {
    after_take_back(self).shown.latest_step == old @shown.latest_step
  }

  claim if result is not none { @requests == no_requests }

  if @requests.calling != :choosing { return none }
  id = calls.nearest_linked(@shown.game.world, point, reach) else {
    @requests.calling = :refused(:nobody_there)
    return none
  }

  position = copy @shown.game.world.bodies[id].position
  if not @shown.call_back(id) {
    is_aiming = @shown.game.phase == :aiming
    @requests.calling = :refused(if is_aiming { :holds_others_up } else { :robots_in_the_air })
    return none
  }

  @requests = no_requests
  position
}

pub fn Sitting.can_take_back(self) -> Bool { @set_aside is not none or @shown.history.can_undo() }

// Returns to the game that's set aside if there is one, and otherwise takes back a volley or a
// call.
pub fn Sitting.take_back(edit self) {
  claim if old @set_aside is some(left) {
    identical(self, Sitting { shown: left, is_watching: false, set_aside: none })
  }

  claim if old @can_take_back() { @requests == no_requests }

  if not @can_take_back() { return }
  @requests = no_requests
  if @set_aside.take() is some(left) {
    @shown = left
    @is_watching = false
  } else {
    @shown.take_back()
  }
}

spec fn Sitting.has_same_games(self, other: Sitting) -> Bool {
  identical(@shown.game, other.shown.game)
    and identical(@shown.history, other.shown.history)
    and @shown.latest_step == other.shown.latest_step
    and identical(@set_aside, other.set_aside)
}

// If this leaves the sitting looking, it's for the caller to find an answer and pass it to `hear`.
pub fn Sitting.ask(edit self) {
  claim @has_same_games(old self)
  claim if old @can_launch() { @requests.asking != :not_asked } else { identical(self, old self) }

  if not @can_launch() { return }
  @requests.calling = :not_calling
  if @requests.asking != :not_asked { return }
  @requests.asking = :looking
  @answer_if_ready()
}

pub fn Sitting.hear(edit self, take answer: Answer) {
  claim @has_same_games(old self)
  claim if old @requests.asking != :looking { identical(self, old self) }

  if @requests.asking != :looking { return }
  @shown.answer = answer
  @answer_if_ready()
}

// An answer may be found before the bridge has come to rest, and then it has to wait.
fn Sitting.answer_if_ready(edit self) {
  if @requests.asking != :looking { return }
  answer = @shown.answer else return
  if not answer.is_for(@shown.game) { return }
  @requests.asking = :answered
  offered = answer.hint else return
  @shown.aim = offered.aim
  if not @shown.game.was_bridged { @shown.with_hints = true }
}

// The hint that's on show.
pub fn Sitting.hint(self) -> Outlook? {
  claim if result is some(offered) {
    @shown.game.is_at_rest()
      and @shown.aim == offered.aim
      and (@shown.with_hints or @shown.game.was_bridged)
  }

  if @requests.asking != :answered { return none }
  answer = try @shown.answer
  answer.hint
}

// Plays a tick, and returns any score to save. There's one as soon as nobody is left to move, since
// the player may not wait for the result.
pub fn Sitting.advance(edit self) -> Score? {
  claim if result is not none { not @is_watching }
  claim if result is some(earned) and @shown.with_hints { not earned.meets(:par, @shown.game.site) }
  claim if old @requests.asking == :not_asked { @requests.asking == :not_asked }
  claim if @shown.game.is_bridged { @requests == no_requests }

  // The game takes the same tick whether or not a hint has been asked for.
  claim @is_watching or identical(@shown.game, after_tick(old @shown.game))
  claim @shown.latest_step == old @shown.latest_step

  earlier_phase = copy @shown.game.phase
  @shown.game.advance()
  if @shown.game.is_bridged { @requests = no_requests }
  @answer_if_ready()
  if @is_watching {
    @shown.follow_plan()
  } else if @shown.game.phase is :settling | :over and @shown.game.phase != earlier_phase {
    return @shown.score()
  }

  none
}

// These two are for claims, which can't edit anything.
fn after_take_back(take sitting: Sitting) -> Sitting {
  sitting.take_back()
  sitting
}

fn after_tick(take game: Game) -> Game {
  game.advance()
  game
}
