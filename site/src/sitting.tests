import test_tabs { BrowserTab, css, role, wait }
import ./playing { open_game, settings, skip, tally }

type Detour = start_over | visit(Site) | watch | aim(Aim) | wait(ticks: u8)
type Detours = List<Detour> where it.size <= 8

fn Sitting.run(edit self, ticks: Int) -> List<Score> {
  var scores = List<Score>()
  for _ in 0..ticks {
    if @advance() is some(earned) { scores.push(earned) }
  }

  scores
}

// Plays First Gap's plan for this many ticks, with five seconds for each volley.
fn playing_for(ticks: Int) -> Sitting {
  var sitting = Sitting()
  for tick in 0..ticks {
    if tick % 300 == 0 and plans.for_site(:first_gap).get(tick / 300) is some(planned) {
      sitting.set_aim(planned)
      sitting.launch()
    }

    _ = sitting.advance()
  }

  sitting
}

type Tick = Int where 1 <= it <= 1500

test "a game that's brought back plays on as if it had never been left" (
  left_at: Tick,
  detours: Detours,
) {
  set_time_limit(2m)
  var stayed = playing_for(left_at), wandered = copy stayed
  wandered.start_over()
  for detour in detours {
    match detour {
      :start_over => wandered.start_over()
      :visit(site) => wandered.visit(site)
      :watch => wandered.watch()
      :aim(wanted) => wandered.set_aim(wanted)
      :wait(ticks) => expect wandered.run(ticks) == []
    }
  }

  wandered.take_back()
  expect wandered == stayed
  expect wandered.run(300) == stayed.run(300) and wandered == stayed
}

test "a game with no volley, one that's over and a watched one aren't set aside" {
  var fresh = Sitting()
  var taken_back = playing_for(100)
  var over = playing_for(3000)
  var watched = Sitting()
  taken_back.take_back()
  watched.watch()
  _ = watched.run(600)
  expect over.shown.game.phase == :over and watched.shown.game.volleys > 0
  var sitting = each(fresh, taken_back, over, watched)
  sitting.visit(:needle)
  expect not sitting.can_take_back()
}

const after_two_volleys: List<Text> = ["Waiting 80", "Linked 19", "Across 1", "Fallen 0"]
const at_the_start: List<Text> = ["Waiting 100", "Linked 0", "Across 0", "Fallen 0"]

fn open_after_two_volleys() -> BrowserTab {
  tab = open_game()
  for planned in plans.for_site(:first_gap)[..2] { playing.launch(tab, planned) }
  expect tally(tab) == after_two_volleys
  tab
}

test "after R the page offers the game back, and Z returns to it and then takes back its volleys"
    with test_tabs {
  tab = open_after_two_volleys()
  expect tab.count(css(".set-aside")) == 0
  tab.press("r")
  expect tally(tab) == at_the_start and tab.is_enabled(role(:button, "Back to your game"))
  expect tab.has_text(css(".set-aside"), "Your game in First Gap is set aside.")

  tab.press("z")
  expect tally(tab) == after_two_volleys and settings(tab) == ["45°", "37%", "15%"]
  expect tab.texts(css(".par")) == ["2 volleys used, par 5"]
  expect tab.count(css(".set-aside")) == 0 and tab.is_enabled("Take back the volley")
  tab.press("z")
  expect tally(tab) == ["Waiting 90", "Linked 9", "Across 1", "Fallen 0"]
}

test "a game outlasts another canyon and its solution, and only the player's own earns stars"
    with test_tabs {
  set_time_limit(2m)
  tab = open_after_two_volleys()
  tab.click("High Road, 0 stars")
  tab.click("How to play")
  tab.click("Watch this canyon solved")
  tab.press("f")
  wait(20s)
  expect tab.texts(css(".result h2")) == ["All hundred across!"]
  tab.press("escape")
  tab.press("f")
  tab.press("z")
  expect tab.attribute("First Gap, 0 stars", "aria-pressed") == "true"
  expect tally(tab) == after_two_volleys and tab.is_enabled("Launch")

  playing.launch(tab, Aim { angle: 15, strength: 69, spread: 25 })
  skip(tab, 21s)
  expect tab.texts(css(".result .summary")) == ["3 volleys · 100 across"]
  expect tab.texts(css(".stars")) == ["★★★", "☆☆☆", "☆☆☆", "☆☆☆", "☆☆☆"]
}

test "launching gives up the game that was set aside" with test_tabs {
  tab = open_after_two_volleys()
  tab.press("r")
  playing.launch(tab, Aim { angle: 45, strength: 97, spread: 10 })
  expect tab.count(css(".set-aside")) == 0
  tab.press("z")
  expect tally(tab) == at_the_start and tab.is_disabled("Take back the volley")
}

test "a volley that's left in mid-air waits there, until the button brings it back" with test_tabs {
  tab = open_game()
  playing.set_aim(tab, playing.into_river)
  tab.click("Launch")
  wait(1s)
  tab.click("Start over")
  wait(10s)
  tab.click("Back to your game")
  expect tab.is_visible("Volley 1 is away.") and tally(tab)[3] == "Fallen 0"
  wait(5s)
  expect tally(tab)[3] == "Fallen 10"
}

test "Z works after Start over has been clicked, though that disables the button that has the focus"
    with test_tabs {
  tab = open_after_two_volleys()
  tab.click("Start over")
  tab.press("z")
  expect tally(tab) == after_two_volleys
}

test "a reload discards a game that's set aside" with test_tabs {
  tab = open_after_two_volleys()
  tab.press("r")
  tab.reload()
  expect tally(tab) == at_the_start and tab.is_disabled("Take back the volley")
}
