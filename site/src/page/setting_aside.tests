// Setting a game aside and bringing it back, as the player does it.
import test_tabs { css, role, wait }
import ../crew { Tally }
import ../support/playing {
  after_two_volleys, at_the_start, launch, open_after_two_volleys, open_game, set_aim, settings,
  skip, tally,
}
import ../support/volleys { closing_volley, into_river, opening_volley }

with test_tabs

test "after R the page offers the game back, and Z returns to it and then takes back its volleys" {
  tab = open_after_two_volleys()
  expect tab.count(css(".set-aside")) == 0
  tab.press("r")
  expect tally(tab) == at_the_start and tab.is_enabled(role(:button, "Back to your game"))
  expect tab.has_text(css(".set-aside"), "Your game in First Gap is set aside.")

  tab.press("z")
  expect tally(tab) == after_two_volleys and settings(tab) == ["45°", "37%", "15%"]
  expect tab.texts(css(".par")) == ["2 volleys used, par 5"]
  expect tab.count(css(".set-aside")) == 0 and tab.is_enabled("Take back the volley")
  tab.press("z")
  expect tally(tab) == Tally { waiting: 90, linked: 9, across: 1, fallen: 0 }
}

test "a game outlasts another canyon and its solution, and only the player's own earns stars" {
  set_time_limit(2m)
  tab = open_after_two_volleys()
  tab.click("High Road, 0 stars")
  tab.click("How to play")
  tab.click("Watch this canyon solved")
  tab.press("f")
  wait(20s)
  expect tab.texts(css(".result h2")) == ["All hundred across!"]
  tab.press("escape")
  tab.press("f")
  tab.press("z")
  expect tab.attribute("First Gap, 0 stars", "aria-pressed") == "true"
  expect tally(tab) == after_two_volleys and tab.is_enabled("Launch")

  launch(tab, closing_volley)
  skip(tab, 21s)
  expect tab.texts(css(".result .summary")) == ["3 volleys · 100 across"]
  expect tab.texts(css(".stars")) == ["★★★", "☆☆☆", "☆☆☆", "☆☆☆", "☆☆☆"]
}

test "launching gives up the game that was set aside" {
  tab = open_after_two_volleys()
  tab.press("r")
  launch(tab, opening_volley)
  expect tab.count(css(".set-aside")) == 0
  tab.press("z")
  expect tally(tab) == at_the_start and tab.is_disabled("Take back the volley")
}

test "a volley that's left in mid-air waits there, until the button brings it back" {
  tab = open_game()
  set_aim(tab, into_river)
  tab.click("Launch")
  wait(1s)
  tab.click("Start over")
  wait(10s)
  tab.click("Back to your game")
  expect tab.is_visible("Volley 1 is away.") and tally(tab).fallen == 0
  wait(5s)
  expect tally(tab).fallen == 10
}

test "Z works after Start over has been clicked, though that disables the button that has the focus" {
  tab = open_after_two_volleys()
  tab.click("Start over")
  tab.press("z")
  expect tally(tab) == after_two_volleys
}

test "a reload discards a game that's set aside" {
  tab = open_after_two_volleys()
  tab.press("r")
  tab.reload()
  expect tally(tab) == at_the_start and tab.is_disabled("Take back the volley")
}
