import test_tabs { becomes_true, css, role }
import ./aim { Aim }
import ./support/games { game_with_broken_route }
import ./support/playing {
  at_the_start, launch, launch_each, open_game, skip, tally, win, win_without_waiting,
}
import ./support/volleys { at_far_wall, into_river }

with test_tabs

test "a perfect game earns three stars, which outlast a reload" {
  set_time_limit(2m)
  tab = open_game()
  win(tab, :first_gap)
  expect tab.texts(css(".result h2, .result p"))
    == ["All hundred across!", "3 volleys · 100 across", "Your best here: 100 across in 3 volleys"]
  expect tab.count(css(".result .met")) == 3

  tab.click("On to The Needle")
  expect tab.attribute("The Needle, 0 stars", "aria-pressed") == "true"
  expect tally(tab) == at_the_start
  tab.reload()
  expect tab.is_visible(role(:button, "First Gap, 3 stars"))
}

test "a lost game says who's where, and doesn't replace a better record" {
  set_time_limit(2m)
  tab = open_game()
  tab.store(
    :local,
    "records",
    `{"by_canyon":{"first_gap":{"across":97,"volleys":5,"was_bridged":true}}}`,
  )
  launch(tab, at_far_wall)
  for _ in 0..9 { launch(tab, Aim(60, 58, 0)) }
  expect tab.texts(css(".result h2, .result p")) == [
    "No way across",
    "10 volleys · 0 across · 10 left hanging · 90 in the river",
    "Your best here: 97 across in 5 volleys",
  ]
  expect tab.count(css(".result .met")) == 0
    and tab.texts(css(".result button")) == ["Show me how", "Try again"]

  tab.click("Try again")
  expect tally(tab) == at_the_start
  expect tab.is_visible(role(:button, "First Gap, 2 stars"))
}

test "watching a solution takes no input, and earns no record" {
  set_time_limit(2m)
  tab = open_game()
  tab.click("The Fang, 0 stars")
  tab.click("How to play")
  tab.click("Watch this canyon solved")
  expect tab.is_disabled("Launch") and tab.is_disabled("Angle")
  tab.press("up")
  skip(tab, 60s)
  expect tab.texts(css(".result h2, .result p"))
    == ["All hundred across!", "4 volleys · 100 across"]

  tab.click("Your turn")
  expect tab.is_enabled("Launch") and tab.is_visible(role(:button, "The Fang, 0 stars"))
}

test "after a lost game, Show me how plays the solution, and the record is still the player's" {
  set_time_limit(3m)
  tab = open_game()
  tab.click("Long Drop, 0 stars")
  launch_each(tab, [Aim(28, 95, 8); 10])
  best = "Your best here: 35 across in 10 volleys"
  expect tab.texts(css(".result h2, .result p"))
    == ["No way across", "10 volleys · 35 across · 65 left hanging", best]
  expect tab.count(css(".result .met")) == 0

  tab.click("Show me how")
  expect becomes_true(90s, () => tab.is_visible("Your turn"))
  expect tab.texts(css(".result p")) == ["5 volleys · 100 across", best]
  expect tab.texts(css(".result button")) == ["Your turn"] and tab.texts(css(".stars"))[3] == "☆☆☆"
}

test "a win in the last canyon offers no next one" {
  set_time_limit(2m)
  tab = open_game()
  tab.click("The Fang, 0 stars")
  launch_each(tab, [Aim(5, 33, 10), Aim(5, 71, 0), Aim(5, 99, 10), Aim(20, 82, 45)])
  skip(tab, 21s)
  expect tab.texts(css(".result .summary")) == ["4 volleys · 100 across"]
  expect tab.count(css(".result .met")) == 3 and tab.texts(css(".result button")) == ["Try again"]
}

test "a game that loses a volley misses just the star for everyone" {
  set_time_limit(2m)
  tab = open_game()
  launch(tab, into_river)
  win(tab, :first_gap)
  expect tab.texts(css(".result h2, .result .summary"))
    == ["90 made it across", "4 volleys · 90 across · 10 in the river"]
  expect tab.texts(css(".result .met"))
    == ["Done: Make a route", "Done: Make a route in 5 volleys or fewer, without hints"]

  // With the result out of the way, the last volley can still be taken back.
  tab.press("escape")
  tab.click("Take back the volley")
  expect tab.is_enabled("Launch") and tally(tab).waiting == 70
}

test "a better game replaces its own canyon's record, and leaves the others" {
  set_time_limit(2m)
  tab = open_game()
  poor = `{"across":40,"volleys":9,"was_bridged":true}`
  tab.store(:local, "records", "\{\"by_canyon\":\{\"first_gap\":{poor},\"needle\":{poor}}}")
  tab.reload()
  tab.set_frame_rate(5)
  tab.click("The Needle, 1 star")
  win(tab, :needle)
  expect tab.texts(css(".result .best")) == ["Your best here: 100 across in 4 volleys"]
  tab.reload()
  expect tab.is_visible(role(:button, "The Needle, 3 stars"))
  expect tab.is_visible(role(:button, "First Gap, 1 star"))
}

test "the result of a game whose route broke counts every volley" {
  game = game_with_broken_route()
  expect summary(game.world.crew.tally(), score.of(game, with_hints: false))
    == "6 volleys · 86 across · 14 in the river"
}

test "a record keeps its stars, whether or not it says when its route was made, or had hints" {
  tab = open_game()
  for (record, label) in [
    (`{"across":100,"volleys":6,"was_bridged":true}`, "First Gap, 2 stars"),
    (`{"across":100,"volleys":5,"was_bridged":true}`, "First Gap, 3 stars"),
    (`{"across":100,"volleys":6,"was_bridged":true,"volleys_to_route":3}`, "First Gap, 3 stars"),
    (`{"across":100,"volleys":3,"was_bridged":true,"with_hints":true}`, "First Gap, 2 stars"),
  ] {
    tab.store(:local, "records", "\{\"by_canyon\":\{\"first_gap\":{record}}}")
    tab.reload()
    expect tab.is_visible(role(:button, label))
  }
}

type Exit = another_canyon | start_over | take_back | watch | reload

test "once nobody else can cross, the stars are kept, however soon and whichever way the player leaves" {
  set_time_limit(2m)
  exit = each(Exit.all)
  tab = open_game()
  win_without_waiting(tab, :first_gap)
  expect tally(tab).across == 100 and tab.count(css(".result")) == 0
  match exit {
    :another_canyon => tab.click("The Needle, 0 stars")
    :start_over => tab.press("r")
    :take_back => tab.press("z")
    :watch => {
      tab.click("How to play")
      tab.click("Watch this canyon solved")
    }
    :reload => tab.reload()
  }

  expect tally(tab).waiting == if exit == :take_back { 80 } else { 100 }
  expect tab.is_visible(role(:button, "First Gap, 3 stars"))
}
