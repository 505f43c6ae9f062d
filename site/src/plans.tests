import ./game { Game }
import ./support/games { play }

test "every canyon can be crossed by all hundred, within par" {
  set_time_limit(2m)
  for site in Site.all {
    var game = Game(site)
    for aim in for_site(site) { play(edit game, aim) }
    expect game.phase == :over and game.world.crew.tally().across == 100
    expect game.volleys <= site.par
  }
}

// This is how many ticks each plan would take to unpick if no bridge ever paused.
table unpaused_ticks(site: Site) -> Int {
  :first_gap => 272
  :needle    => 366
  :high_road => 382
  :long_drop => 371
  :fang      => 395
}

test "pausing makes no plan more than a quarter slower to unpick" {
  site = each(Site.all)
  var game = Game(site), ticks = 0
  for aim in for_site(site) {
    game.launch(aim)
    while not game.is_at_rest() {
      game.advance()
      if game.phase == :unpicking { ticks += 1 }
    }
  }

  expect 0 < ticks <= unpaused_ticks(site) * 5 / 4
}
