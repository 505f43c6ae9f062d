// The ways to leave a game, each of which sets it aside if it's in progress. `take_back` returns to
// it.
part of sitting

pub fn Sitting.visit(edit self, site: Site) {
  claim identical(@set_aside, old @game_in_progress())
  claim @has_no_requests()
  claim not @shown.with_hints

  left = replace(edit @shown, Attempt(site))
  if not @is_watching and left.game.volleys > 0 and left.game.phase != :over { @set_aside = left }
  @is_watching = false
  @requests = no_requests
}

pub fn Sitting.start_over(edit self) {
  claim identical(@set_aside, old @game_in_progress())
  claim @has_no_requests()
  claim not @shown.with_hints

  @visit(@shown.game.site)
}

pub fn Sitting.watch(edit self) {
  claim identical(@set_aside, old @game_in_progress())

  @start_over()
  @is_watching = true
}
