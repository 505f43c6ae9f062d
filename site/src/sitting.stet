// One sitting at the page, in which the player plays, takes volleys back, moves on and watches.
import ./aim { Aim }
import ./attempt { Attempt }
import ./calls
import ./canyon { Site }
import ./game { Game }
import ./hint { Answer }
import ./outlook { Outlook }
import ./score { Score }
import ./vector { Vector }

part sitting/setting_aside, sitting/calls, sitting/hints, sitting/specs

// What the player has asked for, and how far each has got. Both are about the bridge and the aim as
// they stand, so an action that moves on from those drops them together.
pub data Requests { asking: Asking, calling: Calling }
const no_requests = Requests { asking: :not_asked, calling: :not_calling }

pub type Sitting {
  pub readonly shown: Attempt,
  // While this is true the page plays the canyon's plan, and the player only looks on.
  pub readonly is_watching: Bool = false,
  pub readonly set_aside: Attempt? = none,
  pub readonly requests: Requests = no_requests,
}
  // Calls are unlimited, so there's no telling how many steps there will be to take back.
  claim @shown.history.max_steps == Size.largest()
  claim if @set_aside is some(left) { left.history.max_steps == Size.largest() }
  // The player has only one game in progress, so setting one aside never displaces another.
  claim if @set_aside is not none { @is_watching or @shown.game.volleys == 0 }
  // A game that's set aside stays just as it was, until the player returns to it or launches.
  claim every pub method {
    if old @set_aside is some(left) {
      has_returned = identical(@shown, left)
      has_launched = not old @is_watching and @shown.game.volleys > 0
      identical(@set_aside, old @set_aside) or (not @is_watching and (has_returned or has_launched))
    }
  }
  // A watched solution never becomes the player's game, whether on show or set aside.
  claim every pub method {
    if old @is_watching {
      (@set_aside is none or identical(@set_aside, old @set_aside))
        and (@is_watching or @shown.game.volleys == 0 or identical(some(@shown), old @set_aside))
    }
  }
  // The answer on show is for the bridge on show, which is at rest, and the launcher is set to its
  // volley. One that comes before the first route has marked the game.
  claim if @requests.asking == :answered {
    @shown.answer is some(answer)
      and answer.is_for(@shown.game)
      and if answer.hint is some(offered) {
        @shown.aim == offered.aim and (@shown.with_hints or @shown.game.was_bridged)
      }
  }
  claim if @is_watching { @requests.asking == :not_asked }
  // Nobody chooses a robot in a watched game, while another is set aside, or while a hint might yet
  // move the aim.
  claim if @requests.calling == :choosing {
    not @is_watching and @set_aside is none and @requests.asking != :looking
  }
  // No request outlasts a step that's made or taken back, whichever action does that.
  claim every pub method {
    identical(@shown.history, old @shown.history) or @has_no_requests()
  }
  // Only a hint marks a game, and the mark only leaves the page when the game does.
  claim every pub method {
    if @shown.with_hints != old @shown.with_hints and not identical(some(@shown), old @set_aside) {
      if @shown.with_hints {
        @hint() is not none and not @shown.game.was_bridged
      } else {
        Attempt.new returned _
      }
    }
  }

pub fn Sitting.new() -> Sitting { Sitting { shown: Attempt(:first_gap) } }

pub fn Sitting.set_aim(edit self, wanted: Aim) {
  claim @shown.aim == old @shown.aim or @has_no_requests()

  if @is_watching or wanted == @shown.aim { return }
  @shown.aim = wanted
  @requests = no_requests
}

pub fn Sitting.can_launch(self) -> Bool { @shown.game.phase == :aiming and not @is_watching }

pub fn Sitting.launch(edit self) {
  claim if old @can_launch() {
    @set_aside is none and @has_no_requests()
  } else {
    identical(self, old self)
  }

  if not @can_launch() { return }
  @set_aside = none
  @requests = no_requests
  @shown.launch()
}

pub fn Sitting.can_take_back(self) -> Bool { @set_aside is not none or @shown.history.can_undo() }

// Returns to the game that's set aside if there is one, and otherwise takes back a volley or a
// call.
pub fn Sitting.take_back(edit self) {
  claim if old @set_aside is some(left) {
    identical(self, Sitting { shown: left, is_watching: false, set_aside: none })
  }

  claim if old @can_take_back() { @has_no_requests() }

  if not @can_take_back() { return }
  @requests = no_requests
  if @set_aside.take() is some(left) {
    @shown = left
    @is_watching = false
  } else {
    @shown.take_back()
  }
}

// Plays a tick, and returns any score to save. There's one as soon as nobody is left to move, since
// the player may not wait for the result.
pub fn Sitting.advance(edit self) -> Score? {
  claim if result is not none { not @is_watching }
  claim if result is some(earned) and @shown.with_hints { not earned.meets(:par, @shown.game.site) }
  claim if old @requests.asking == :not_asked { @requests.asking == :not_asked }
  claim if @shown.game.is_bridged { @has_no_requests() }

  // The game takes the same tick whether or not a hint has been asked for.
  claim @is_watching or identical(@shown.game, after_tick(old @shown.game))
  claim @shown.latest_step == old @shown.latest_step

  earlier_phase = copy @shown.game.phase
  @shown.game.advance()
  if @shown.game.is_bridged { @requests = no_requests }
  @answer_if_ready()
  if @is_watching {
    @shown.follow_plan()
  } else if @shown.game.phase is :settling | :over and @shown.game.phase != earlier_phase {
    return @shown.score()
  }

  none
}
