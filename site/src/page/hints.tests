// Hints, as the player sees them.
import test_tabs { BrowserTab, css, role, wait }
import ../aim { Aim }
import ../crew { Tally }
import ../hint
import ../support/games { game_after }
import ../support/playing {
  after_two_volleys, ask, at_the_start, launch, launch_each, open_after_two_volleys, open_game,
  set_aim, settings, skip, tally, win,
}
import ../support/volleys { closing_volley, into_river, two_volleys }

with test_tabs

const looking = "Looking for a volley…"
const makes_route = "This volley makes a route. Nobody falls."

fn par_line(tab: BrowserTab) -> Text { tab.texts(css(".par")).join("") }

fn speaks_of_hint(tab: BrowserTab) -> Bool {
  ["Looking", "This volley", "I found"].any(words => tab.has_text(css(".advice"), words))
}

fn finish(tab: BrowserTab) {
  launch(tab, closing_volley)
  skip(tab, 21s)
}

test "the button sets the sliders to the search's volley and launches nothing, and the hint comes true" {
  set_time_limit(3m)
  volleys = two_volleys + [Aim(15, 68, 25)]
  offered = hint.find(game_after(:first_gap, volleys)).hint else panic("there's a hint")
  tab = open_after_two_volleys()
  launch(tab, Aim(15, 68, 25))
  expect tab.attribute("Hint", "data-tip")?.contains("costs the par star") == true
  tab.click("Hint")
  expect tab.is_visible(looking)
  wait(1m)
  expect tab.is_visible("This volley narrows the gap. Nobody falls.")
  expect settings(tab)
    == ["{offered.aim.angle}°", "{offered.aim.strength}%", "{offered.aim.spread}%"]
  expect tab.value("Angle") == "{offered.aim.angle}"
    and tab.value("Spread") == "{offered.aim.spread}"
  expect tally(tab) == Tally { waiting: 70, linked: 29, across: 1, fallen: 0 }

  tab.click("Launch")
  expect tab.is_visible("Volley 4 is away.")
  skip(tab, 12s)
  expect tally(tab).linked == offered.then.world.holders().size
}

test "the hints for a bridge that's one volley short, and for a new canyon, are the recorded ones" {
  set_time_limit(3m)
  tab = open_after_two_volleys()
  expect ask(tab) == makes_route and settings(tab) == ["22°", "72%", "54%"]

  tab.reload()
  tab.set_frame_rate(5)
  tab.click("The Needle, 0 stars")
  expect ask(tab) == "This volley narrows the gap. Nobody falls."
  expect settings(tab) == ["0°", "33%", "28%"]
}

test "following hints from the start wins every star but par" {
  set_time_limit(5m)
  tab = open_game()
  for _ in 0..5 {
    words = ask(tab)
    tab.press("space")
    skip(tab, 12s)
    if words.starts_with("This volley makes a route.") { break }
  }

  skip(tab, 30s)
  expect tab.texts(css(".result .met")) == ["Done: Make a route", "Done: Get all hundred across"]
}

test "a hint costs its own game the par star even if it isn't used, and costs no other game" {
  set_time_limit(5m)
  tab = open_after_two_volleys()
  expect ask(tab) == makes_route and par_line(tab) == "2 volleys used, par 5, with hints"
  set_aim(tab, closing_volley)
  expect not speaks_of_hint(tab)
  finish(tab)
  expect tab.texts(css(".result .summary")) == ["3 volleys · 100 across · with hints"]
  expect tab.texts(css(".result li"))[2]
    == "Not done: Make a route in 5 volleys or fewer, without hints"
  tab.reload()
  tab.set_frame_rate(5)
  expect tab.is_visible(role(:button, "First Gap, 2 stars"))

  win(tab, :first_gap)
  expect tab.texts(css(".result .summary")) == ["3 volleys · 100 across"]
  expect tab.texts(css(".stars"))[0] == "★★★"

  // The result opened in fast forward, and kept the key from turning that off.
  tab.click("Try again")
  expect tab.attribute("Fast forward", "aria-pressed") == "true"
  tab.press("f")
  launch_each(tab, two_volleys)
  expect ask(tab) == makes_route
  finish(tab)
  expect tab.count(css(".result .met")) == 2 and tab.texts(css(".stars"))[0] == "★★★"
}

test "the mark comes back with its game, and outlasts taking back every volley" {
  set_time_limit(3m)
  tab = open_after_two_volleys()
  expect ask(tab) == makes_route
  tab.press("r")
  expect par_line(tab) == "0 volleys used, par 5"
  tab.press("z")
  expect tally(tab) == after_two_volleys and not speaks_of_hint(tab)
  expect par_line(tab) == "2 volleys used, par 5, with hints"

  tab.press("z")
  tab.press("z")
  expect tally(tab) == at_the_start and tab.is_enabled("Start over")
  launch_each(tab, two_volleys)
  finish(tab)
  expect tab.texts(css(".stars"))[0] == "★★☆"
}

test "asking keeps a game that's set aside, and doesn't mark it" {
  set_time_limit(3m)
  tab = open_after_two_volleys()
  tab.press("r")
  expect ask(tab).starts_with("This volley narrows the gap. Nobody falls.")
  expect tab.has_text(css(".set-aside"), "Your game in First Gap is set aside.")
  expect par_line(tab) == "0 volleys used, par 5, with hints"

  tab.press("z")
  expect tally(tab) == after_two_volleys and settings(tab) == ["45°", "37%", "15%"]
  expect not speaks_of_hint(tab) and par_line(tab) == "2 volleys used, par 5"
  finish(tab)
  expect tab.texts(css(".stars"))[0] == "★★★"
}

test "a search that finds nothing says so, leaves the aim alone and is free" {
  set_time_limit(3m)
  tab = open_game()
  for _ in 0..9 { launch(tab, into_river) }
  expect tally(tab) == Tally { waiting: 10, linked: 0, across: 0, fallen: 90 }
  expect ask(tab) == "I found no volley that helps. Try taking one back."
  expect settings(tab) == ["60°", "65%", "0%"] and par_line(tab) == "9 volleys used, par 5"
}

test "taking back a volley ends the search, which never shows anything" {
  set_time_limit(2m)
  tab = open_after_two_volleys()
  tab.press("h")
  expect tab.is_visible(looking)
  tab.press("z")
  wait(20s)
  expect tally(tab) == Tally { waiting: 90, linked: 9, across: 1, fallen: 0 }
  expect not speaks_of_hint(tab) and par_line(tab) == "1 volley used, par 5"
  expect settings(tab) == ["45°", "37%", "15%"]
}

test "a search that's ended and begun again at once is for the new bridge" {
  set_time_limit(2m)
  tab = open_after_two_volleys()
  tab.press("h")
  tab.press("r")
  expect ask(tab).starts_with("This volley narrows the gap.")
}

test "asking again answers at once, and Start over then begins an unmarked game" {
  set_time_limit(2m)
  tab = open_game()
  words = ask(tab)
  offered = settings(tab)
  tab.press("up")
  expect not speaks_of_hint(tab) and settings(tab) != offered
  tab.press("h")
  expect tab.is_visible(words) and settings(tab) == offered

  tab.click("Start over")
  expect not speaks_of_hint(tab) and par_line(tab) == "0 volleys used, par 5"
  expect tab.is_disabled("Start over")
}

type Busy = in_the_air | watching | reading_help

test "H does nothing while a volley is in the air, a solution is being watched or the help is open" {
  busy = each(Busy.all)
  tab = open_game()
  if busy == :in_the_air { tab.click("Launch") } else { tab.click("How to play") }
  if busy == :reading_help { expect tab.has_text(css(".help"), "Hint, or H") }
  if busy == :watching { tab.click("Watch this canyon solved") }
  expect busy == :reading_help or tab.is_disabled("Hint")
  tab.press("h")
  expect not speaks_of_hint(tab)
  tab.press("escape")
  skip(tab, 12s)
  expect not speaks_of_hint(tab) and not par_line(tab).contains("with hints")
}
