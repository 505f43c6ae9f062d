import test_tabs { css, wait }
import ./aim { Aim }
import ./playing { open_game, set_aim, tally }

with test_tabs

test "there's red rock under each ledge, and a gap between them" {
  tab = open_game()
  for x in [100.0, 1180.0] {
    rock = tab.color_at(css(".scenery"), x, 380.0)
    expect rock.r > rock.b + 40
  }

  gap = tab.color_at(css(".scenery"), 540.0, 560.0)
  expect gap.r < gap.b + 20
}

test "a volley at the far wall links ten, and one into the river loses ten" {
  tab = open_game()
  expect tally(tab) == ["Waiting 100", "Linked 0", "Across 0", "Fallen 0"]
  set_aim(tab, Aim { angle: 15, strength: 98, spread: 0 })
  tab.click("Launch")
  expect tab.is_disabled("Launch")
  wait(6s)
  expect tally(tab) == ["Waiting 90", "Linked 10", "Across 0", "Fallen 0"]

  set_aim(tab, Aim { angle: 60, strength: 60, spread: 0 })
  expect tab.texts(css(".setting")) == ["Angle 60°", "Strength 60%", "Spread 0%"]
  tab.click("Launch")
  wait(6s)
  expect tally(tab) == ["Waiting 80", "Linked 10", "Across 0", "Fallen 10"]
}

test "choosing a canyon starts afresh there, with its own rocks" {
  tab = open_game()
  tab.click("Launch")
  wait(3s)
  tab.click("The Needle, 0 stars")
  wait(1s)
  expect tally(tab) == ["Waiting 100", "Linked 0", "Across 0", "Fallen 0"]
  needle = tab.color_at(css(".scenery"), 640.0, 370.0)
  expect needle.r > needle.b + 40
}
