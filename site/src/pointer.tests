// Dragging to aim. Clicking to choose a robot is tested in page/calls.tests.
import test_tabs { css }
import ./support/playing { launch_each, open_game, pixel_of, point_at, set_aim, settings }
import ./support/volleys { below_the_picture }

with test_tabs

// A level throw drops 300 units in a second, so it takes 60% of 440 to go 264 units meanwhile.
const level = Aim(0, 30, 0)
const one_second_out = at(-62.0 + 264.0, -104.0 + 300.0)

test "dragging aims at the pointer, and moving afterward doesn't" {
  tab = open_game()
  set_aim(tab, level)
  point_at(tab, at(100.0, 0.0))
  tab.pointer_down()
  point_at(tab, at(800.0, -200.0))
  expect settings(tab)[1] == "100%" and settings(tab)[0] != "0°"
  point_at(tab, one_second_out)
  tab.pointer_up()
  point_at(tab, at(50.0, 50.0))
  expect settings(tab) == ["0°", "60%", "0%"]
}

test "a second finger is ignored, and an interrupted touch doesn't block the next" {
  tab = open_game()
  set_aim(tab, level)
  target = pixel_of(tab, one_second_out)
  tab.finger_down(css(".action"), target.x, target.y)
  tab.finger_down(css(".action"), 500.0, 300.0, finger: 2)
  expect settings(tab) == ["0°", "60%", "0%"]

  tab.cancel_touch()
  tab.finger_down(css(".action"), 100.0, 300.0)
  expect settings(tab) == ["0°", "20%", "0%"]
}

test "a drag that's held while the view widens for choosing still aims by the usual view" {
  set_time_limit(2m)
  tab = open_game()
  launch_each(tab, below_the_picture)
  set_aim(tab, level)
  point_at(tab, at(100.0, 0.0))
  tab.pointer_down()
  tab.press("c")
  expect tab.is_visible("Choose a robot to call back.")
  point_at(tab, one_second_out)
  expect settings(tab) == ["0°", "60%", "0%"] and not tab.is_visible("Choose a robot to call back.")
}
