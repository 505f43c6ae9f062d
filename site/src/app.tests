import test_tabs { becomes_true, css, wait }
import ./aim { Aim }
import ./crew
import ./plans
import ./support/playing { at_the_start, launch, open_game, set_aim, tally }
import ./support/volleys { at_far_wall, into_river }

with test_tabs

test "a volley at the far wall links ten, and one into the river loses ten" {
  tab = open_game()
  expect tally(tab) == at_the_start
  set_aim(tab, at_far_wall)
  tab.click("Launch")
  expect tab.is_disabled("Launch")
  wait(6s)
  expect tally(tab) == crew.Tally { waiting: 90, linked: 10, across: 0, fallen: 0 }

  set_aim(tab, Aim(60, 60, 0))
  expect tab.texts(css(".setting")) == ["Angle 60°", "Strength 60%", "Spread 0%"]
  tab.click("Launch")
  wait(6s)
  expect tally(tab) == crew.Tally { waiting: 80, linked: 10, across: 0, fallen: 10 }
}

test "choosing a canyon starts afresh there, with its own rocks" {
  tab = open_game()
  tab.click("Launch")
  wait(3s)
  tab.click("The Needle, 0 stars")
  wait(1s)
  expect tally(tab) == at_the_start
  needle = tab.color_at(css(".scenery"), 640.0, 370.0)
  expect needle.r > needle.b + 40
}

// This is the game that README.md begins with.
test "the advice follows the game from the first volley to the last robot" {
  set_time_limit(2m)
  tab = open_game()
  plan = plans.for_site(:first_gap)
  expect tab.has_text(css(".advice"), "too wide to jump")
  launch(tab, plan[0])
  expect tab.texts(css(".advice")) == [
    "The bridge needs an end on this side. Drag to aim a volley at the near lip. 9 volleys left.",
  ]
  launch(tab, plan[1])
  expect tab.texts(css(".advice"))
    == ["Land robots on top of the bridge, and they'll roll to its end. 8 volleys left."]

  set_aim(tab, plan[2])
  tab.click("Launch")
  expect tab.is_visible("Volley 3 is away.")
  expect becomes_true(
    10s,
    () => tab.is_visible("There's a route! The robots in line are crossing."),
  )
  expect tab.is_disabled("Launch")
  expect becomes_true(20s, () => tab.is_visible("The bridge is unpicking itself from behind."))
  expect becomes_true(20s, () => tab.is_visible("Everyone who could cross has crossed."))
  expect becomes_true(10s, () => tab.is_visible("All hundred across!"))
  expect tab.count(css(".result .met")) == 3
}

test "a volley can be taken back, even in mid-air" {
  tab = open_game()
  expect tab.is_disabled("Take back the volley") and tab.is_disabled("Start over")
  launch(tab, into_river)
  tab.click("Launch")
  wait(1s)
  tab.click("Take back the volley")
  wait(5s)
  expect tally(tab) == crew.Tally { waiting: 90, linked: 0, across: 0, fallen: 10 }
  expect tab.texts(css(".par")) == ["1 volley used, par 5"]

  tab.click("Start over")
  expect tally(tab) == at_the_start
  expect tab.is_enabled("Back to your game")
}

test "choosing the canyon that's being played doesn't throw the game away" {
  tab = open_game()
  launch(tab, into_river)
  tab.click("First Gap, 0 stars")
  expect tally(tab).fallen == 10
}

test "fast forward gets through a volley in a third of the time" {
  tab = open_game()
  set_aim(tab, into_river)
  tab.click("Launch")
  wait(1400ms)
  expect tally(tab).fallen == 0
  wait(4s)
  tab.click("Fast forward")
  tab.click("Launch")
  wait(1400ms)
  expect tally(tab).fallen == 20
}

test "the game stands still while its tab is hidden" {
  tab = open_game()
  set_aim(tab, into_river)
  tab.click("Launch")
  tab.hide()
  wait(1m)
  tab.show()
  wait(400ms)
  expect tally(tab).fallen == 0
}

test "muting outlasts a reload" {
  tab = open_game()
  tab.click("Mute")
  tab.reload()
  expect tab.is_visible("Unmute")
  tab.press("m")
  expect tab.is_visible("Mute")
}

test "the next volley can go while the bridge still sways" {
  tab = open_game()
  set_aim(tab, at_far_wall)
  tab.click("Launch")
  expect becomes_true(5s, () => tab.is_enabled("Launch"))
  tab.click("Launch")
  expect tab.is_visible("Volley 2 is away.")
}

test "a canyon has a solid star for each that's been earned, and an outline for each that hasn't" {
  tab = open_game()
  tab.store(
    :local,
    "records",
    """
      \{"by_canyon":\{
        "needle":\{"across":40,"volleys":9,"was_bridged":true},
        "high_road":\{"across":100,"volleys":9,"was_bridged":true},
        "long_drop":\{"across":100,"volleys":5,"was_bridged":true},
        "fang":\{"across":3,"volleys":10,"was_bridged":false}
      }}
      """,
  )
  expect tab.texts(css(".stars")) == ["☆☆☆", "★☆☆", "★★☆", "★★★", "☆☆☆"]
}

test "random clicks and keys never break the page" {
  set_time_limit(2m)
  open_game().run_random_steps(60)
}
