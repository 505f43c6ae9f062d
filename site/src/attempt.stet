// A game, together with what the player has of it that the simulation doesn't: the aim, the steps
// to take back and the hints.
import extra/undo
import ./aim { Aim }
import ./canyon { Site }
import ./game { Game }
import ./grips { RobotId }
import ./hint { Answer }
import ./plans
import ./score { Score }

// What the player can take back.
pub type Step = volley | call

// How things were just before a step.
pub data Snapshot { game: Game, latest_step: Step }

pub data Attempt {
  game: Game,
  aim: Aim,
  history: undo.History<Snapshot>,
  latest_step: Step = :volley,  // The first step is always a volley.
  with_hints: Bool = false,     // This is outside the history, so taking back doesn't undo it.
  answer: Answer? = none,       // The latest to be found, which may be for an earlier bridge.
}

pub fn Attempt.new(site: Site) -> Attempt {
  history = undo.History<Snapshot>.new(max_steps: Size.largest())
  Attempt { game: Game(site), aim: plans.for_site(site)[0], history }
}

pub fn Attempt.score(self) -> Score {
  claim if @with_hints { not result.meets(:par, @game.site) }

  score.of(@game, @with_hints)
}

pub fn Attempt.launch(edit self) {
  proved require @game.phase == :aiming

  @record(:volley, before: copy @game)
  @game.launch(@aim)
}

// Returns false, and changes nothing, if the game refuses the call.
pub fn Attempt.call_back(edit self, id: RobotId) -> Bool {
  before = copy @game
  if not @game.call_back(id) { return false }
  @record(:call, before)
  true
}

fn Attempt.record(edit self, step: Step, take before: Game) {
  @history.record(Snapshot { game: before, latest_step: @latest_step })
  @latest_step = step
}

pub fn Attempt.take_back(edit self) {
  var snapshot = Snapshot { game: @game, latest_step: @latest_step }
  @history.undo(edit snapshot)
  @latest_step = snapshot.latest_step
  @game = take snapshot.game
}

// Plays the canyon's plan, and records no step. The next aim is on show for as long as the bridge
// takes to come to rest.
pub fn Attempt.follow_plan(edit self) {
  if @game.phase != :aiming { return }
  @aim = plans.for_site(@game.site).get(@game.volleys) else return
  if @game.is_at_rest() { @game.launch(@aim) }
}
