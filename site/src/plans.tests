import ./game { Game }

test "every canyon can be crossed by all hundred, within par" {
  set_time_limit(2m)
  for site in Site.all {
    var game = Game(site)
    for aim in for_site(site) {
      expect game.launch(aim)
      while not game.is_at_rest() { game.advance() }
    }

    expect game.phase == :over and game.world.crew.tally().across == 100
    expect game.volleys <= site.par
  }
}
