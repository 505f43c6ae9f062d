import ../plans

type Detour = start_over | visit(Site) | watch | aim(Aim) | wait(ticks: u8)
type Detours = List<Detour> where it.size <= 8

// Plays First Gap's plan for this many ticks, with five seconds for each volley.
fn playing_for(ticks: Int) -> Sitting {
  var sitting = Sitting()
  for tick in 0..ticks {
    if tick % 300 == 0 and plans.for_site(:first_gap).get(tick / 300) is some(planned) {
      sitting.set_aim(planned)
      sitting.launch()
    }

    _ = sitting.advance()
  }

  sitting
}

type Tick = Int where 1 <= it <= 1500

test "a game that's brought back plays on as if it had never been left" (
  left_at: Tick,
  detours: Detours,
) {
  set_time_limit(2m)
  var stayed = playing_for(left_at), wandered = copy stayed
  wandered.start_over()
  for detour in detours {
    match detour {
      :start_over => wandered.start_over()
      :visit(site) => wandered.visit(site)
      :watch => wandered.watch()
      :aim(wanted) => wandered.set_aim(wanted)
      :wait(ticks) => expect wandered.run(ticks) == []
    }
  }

  wandered.take_back()
  expect wandered == stayed
  expect wandered.run(300) == stayed.run(300) and wandered == stayed
}

test "a game with no volley, one that's over and a watched one aren't set aside" {
  var fresh = Sitting()
  var taken_back = playing_for(100)
  var over = playing_for(3000)
  var watched = Sitting()
  taken_back.take_back()
  watched.watch()
  _ = watched.run(600)
  expect over.shown.game.phase == :over and watched.shown.game.volleys > 0
  var sitting = each(fresh, taken_back, over, watched)
  sitting.visit(:needle)
  expect not sitting.can_take_back()
}
