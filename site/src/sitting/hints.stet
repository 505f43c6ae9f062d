// The player asks for a hint, which is shown once it has been found and the bridge is at rest.
part of sitting

// Whether the player has asked for a hint, and hasn't done anything since to drop it.
pub type Asking = not_asked | looking | answered

// If this leaves the sitting looking, it's for the caller to find an answer and pass it to `hear`.
pub fn Sitting.ask(edit self) {
  claim @has_same_games(old self)
  claim if old @can_launch() { @requests.asking != :not_asked } else { identical(self, old self) }

  if not @can_launch() { return }
  @requests.calling = :not_calling
  if @requests.asking != :not_asked { return }
  @requests.asking = :looking
  @answer_if_ready()
}

pub fn Sitting.hear(edit self, take answer: Answer) {
  claim @has_same_games(old self)
  claim if old @requests.asking != :looking { identical(self, old self) }

  if @requests.asking != :looking { return }
  @shown.answer = answer
  @answer_if_ready()
}

// An answer may be found before the bridge has come to rest, and then it has to wait.
fn Sitting.answer_if_ready(edit self) {
  if @requests.asking != :looking { return }
  answer = @shown.answer else return
  if not answer.is_for(@shown.game) { return }
  @requests.asking = :answered
  offered = answer.hint else return
  @shown.aim = offered.aim
  if not @shown.game.was_bridged { @shown.with_hints = true }
}

// The hint that's on show.
pub fn Sitting.hint(self) -> Outlook? {
  claim if result is some(offered) {
    @shown.game.is_at_rest()
      and @shown.aim == offered.aim
      and (@shown.with_hints or @shown.game.was_bridged)
  }

  if @requests.asking != :answered { return none }
  answer = try @shown.answer
  answer.hint
}
