import test_tabs { role, wait }
import ./support/playing { open_game, set_aim, settings, tally }
import ./support/volleys { into_river }

with test_tabs

test "the keys set all three, and stop at the limits" {
  tab = open_game()
  expect settings(tab) == ["45°", "97%", "10%"]
  for key in ["up", "up", "down", "left", "w", "w", "s"] { tab.press(key) }
  expect settings(tab) == ["46°", "96%", "15%"]
  for _ in 0..6 { tab.press("right") }
  expect settings(tab) == ["46°", "100%", "15%"]
}

test "an arrow key moves only the slider that has the focus" {
  tab = open_game()
  tab.press_in("Spread", "right")
  expect settings(tab) == ["45°", "97%", "11%"]
}

test "Space launches one volley, however it's pressed or held, and Z takes that back" {
  tab = open_game()
  set_aim(tab, into_river)
  tab.press("space")
  tab.key_down("space")
  wait(5s)
  tab.key_repeat("space")
  tab.key_up("space")
  wait(5s)
  expect tally(tab).fallen == 10
  tab.press("z")
  expect tally(tab).fallen == 0 and tab.is_disabled("Take back the volley")
}

test "Space launches after a canyon has been chosen with the mouse" {
  tab = open_game()
  tab.click("High Road, 0 stars")
  tab.press("space")
  expect tab.is_visible("Volley 1 is away.")
}

test "the game waits while the help is open" {
  tab = open_game()
  set_aim(tab, into_river)
  tab.press("space")
  tab.press("?")
  expect tab.is_visible(role(:dialog, "How to play"))
  wait(5s)
  tab.press("escape")
  expect tally(tab).fallen == 0
  wait(5s)
  expect tally(tab).fallen == 10
}
