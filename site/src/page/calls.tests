// Calling a robot back, as the player does it.
import test_tabs { BrowserTab, becomes_true, css, open_blank_tab, wait }
import ../aim { Aim }
import ../canyon { Site }
import ../crew { Tally }
import ../game { Game }
import ../support/games { come_to_rest, down, furthest, game_after, right }
import ../support/playing {
  after_two_volleys, at_the_start, click_at, launch, launch_each, open_after_two_volleys, open_game,
  pixel_of, point_at, settings, skip, tally,
}
import ../support/volleys {
  below_the_picture, closing_volley, far_back_on_ledge, hanging_by_one, into_river, nine_volleys,
  onto_near_lip, opening_volley, torn_by_a_call, two_volleys,
}
import ../vector { Vector, at }

with test_tabs

const choose = "Choose a robot to call back."
const nobody_there = "There's no linked robot there."

fn place_of_furthest(game: Game, direction: Vector) -> Vector {
  game.world.bodies[furthest(game.world, direction)].position
}

fn lowest_after(volleys: [Aim]) -> Vector {
  place_of_furthest(game_after(:first_gap, volleys), down)
}

fn call_back_at(tab: BrowserTab, point: Vector, site: Site = :first_gap) {
  tab.press("c")
  expect tab.is_visible(choose)
  click_at(tab, point, site)
}

fn expect_one_called_from_first_volley(tab: BrowserTab) {
  for _ in 0..2 {
    expect tally(tab) == Tally { waiting: 91, linked: 8, across: 1, fallen: 0 }
    expect settings(tab) == ["45°", "97%", "10%"]
    expect tab.has_text(css(".advice"), " 10 volleys left.")
    expect tab.texts(css(".par")) == ["1 volley used, par 5"]
    skip(tab, 9s)
  }
}

test "C and a click put a robot back in line, and only the next drag aims" {
  tab = open_game()
  launch(tab, opening_volley)
  expect tally(tab) == Tally { waiting: 90, linked: 9, across: 1, fallen: 0 }
  tab.press("c")
  expect tab.is_visible(choose) and tab.attribute("Call back", "aria-pressed") == "true"
  point_at(tab, lowest_after([opening_volley]))
  tab.pointer_down()
  point_at(tab, at(100.0, 100.0))
  tab.pointer_up()
  expect_one_called_from_first_volley(tab)

  click_at(tab, at(100.0, 100.0))
  expect settings(tab)[1] != "97%"
  expect tally(tab) == Tally { waiting: 91, linked: 8, across: 1, fallen: 0 }
}

test "a call that's taken back leaves the solution as good as ever" {
  set_time_limit(2m)
  world = game_after(:first_gap, two_volleys).world
  near_arm = world.holders().map(id => world.bodies[id].position).filter(place => place.x < 250.0)
  tab = open_after_two_volleys()
  call_back_at(tab, near_arm.max_by(place => place.x.ordered_bits()) else panic("there's an arm"))
  expect tally(tab) == Tally { waiting: 81, linked: 18, across: 1, fallen: 0 }
  expect tab.is_enabled("Take back the call")
  skip(tab, 9s)
  tab.press("z")
  expect tally(tab) == after_two_volleys and tab.is_enabled("Take back the volley")

  launch(tab, closing_volley)
  skip(tab, 21s)
  expect tab.texts(css(".result .summary")) == ["3 volleys · 100 across"]
  expect tab.texts(css(".stars"))[0] == "★★★"
}

test "a whole volley is called back from The Fang, and Z takes back each call and then the volley" {
  set_time_limit(3m)
  var game = game_after(:fang, [Aim(40, 85, 10)])
  tab = open_game()
  tab.click("The Fang, 0 stars")
  launch(tab, Aim(40, 85, 10))
  for _ in 0..10 {
    call_back_at(tab, place_of_furthest(game, down), :fang)
    skip(tab, 9s)
    expect game.call_back(furthest(game.world, down))
    come_to_rest(edit game)
  }

  expect tally(tab) == at_the_start and tab.is_disabled("Call back")
  expect tab.texts(css(".par")) == ["1 volley used, par 6"]
  for linked in 1..=10 {
    tab.press("z")
    expect tally(tab) == Tally { waiting: 100 - linked, linked, across: 0, fallen: 0 }
  }

  tab.press("z")
  expect tally(tab) == at_the_start and tab.texts(css(".par")) == ["0 volleys used, par 6"]
}

test "a click on the sun, or on the robot that's across, is refused and leaves nothing to take back" {
  tab = open_after_two_volleys()
  for point in [at(300.0, -62.0), at(492.0, -9.0)] {
    call_back_at(tab, point)
    wait(2s)
    expect tab.is_visible(nobody_there) and tally(tab) == after_two_volleys
    expect settings(tab) == ["45°", "37%", "15%"]
  }

  tab.press("z")
  expect tally(tab) == Tally { waiting: 90, linked: 9, across: 1, fallen: 0 }
  expect not tab.is_visible(nobody_there)
}

test "the page says why a robot that others hang by has to stay" {
  tab = open_game()
  launch_each(tab, hanging_by_one)
  before = tally(tab)
  call_back_at(tab, game_after(:first_gap, hanging_by_one).world.bodies[99].position)
  expect tab.is_visible("That robot can't let go, or others would be cut off from rock.")
  expect tally(tab) == before
}

test "when a call tears the bridge, the page says so until the player can aim again" {
  set_time_limit(3m)
  tab = open_game()
  tab.click("High Road, 0 stars")
  launch_each(tab, torn_by_a_call)
  expect tally(tab) == Tally { waiting: 20, linked: 80, across: 0, fallen: 0 }
  call_back_at(tab, game_after(:high_road, torn_by_a_call).world.bodies[89].position, :high_road)
  expect becomes_true(2s, () => tab.is_disabled("Launch"))
  while tab.is_disabled("Launch") {
    expect tab.texts(css(".advice")) == ["The bridge has torn!"]
    wait(200ms)
  }

  expect tab.has_text(css(".advice"), " 3 volleys left.")
  skip(tab, 9s)
  expect tally(tab) == Tally { waiting: 21, linked: 76, across: 0, fallen: 3 }
}

test "Escape, C or the button ends the choosing, and then a click aims" {
  set_time_limit(2m)
  (start, end) = each(("c", "escape"), ("button", "escape"), ("c", "c"), ("button", "button"))
  tab = open_after_two_volleys()
  for step in [start, end] {
    expect tab.attribute("Call back", "aria-pressed") == "{tab.is_visible(choose)}"
    if step == "button" { tab.click("Call back") } else { tab.press(step) }
    wait(1s)
  }

  expect not tab.is_visible(choose)
  click_at(tab, lowest_after(two_volleys))
  expect tally(tab) == after_two_volleys and settings(tab) != ["45°", "37%", "15%"]
}

test "a refusal outlasts F and M, and Escape or a change of aim takes it away" {
  tab = open_game()
  launch(tab, opening_volley)
  for (key, angle) in [("escape", "45°"), ("up", "46°")] {
    call_back_at(tab, at(200.0, -200.0))
    expect tab.is_visible(nobody_there)
    for other in ["f", "m"] {
      tab.press(other)
      expect tab.is_visible(nobody_there)
    }

    tab.press(key)
    expect settings(tab)[0] == angle
    expect tab.texts(css(".advice")) == [
      "The bridge needs an end on this side. Drag to aim a volley at the near lip. 9 volleys left.",
    ]
  }
}

test "Escape closes the help first, and only a second one ends the choosing" {
  tab = open_game()
  launch(tab, opening_volley)
  tab.press("c")
  tab.press("?")
  expect tab.count(css(".help")) == 1
  tab.press("escape")
  expect tab.count(css(".help")) == 0 and tab.is_visible(choose)
  tab.press("escape")
  expect not tab.is_visible(choose)
}

fn open_after_a_call() -> BrowserTab {
  tab = open_game()
  launch(tab, opening_volley)
  call_back_at(tab, lowest_after([opening_volley]))
  skip(tab, 9s)
  tab
}

test "a game that's set aside comes back with its call still to be taken back" {
  tab = open_after_a_call()
  tab.click("The Needle, 0 stars")
  tab.press("z")
  expect tab.attribute("First Gap, 0 stars", "aria-pressed") == "true"
  expect tally(tab) == Tally { waiting: 91, linked: 8, across: 1, fallen: 0 }
  expect tab.is_enabled("Take back the call")

  tab.press("z")
  expect tally(tab) == Tally { waiting: 90, linked: 9, across: 1, fallen: 0 }
  expect tab.is_enabled("Take back the volley")
}

test "taking back a volley leaves the aim, and then the button offers the call that came before" {
  tab = open_after_a_call()
  launch(tab, onto_near_lip)
  expect tally(tab) == Tally { waiting: 81, linked: 18, across: 1, fallen: 0 }
  expect tab.is_enabled("Take back the volley")

  tab.press("z")
  expect tally(tab) == Tally { waiting: 91, linked: 8, across: 1, fallen: 0 }
  expect settings(tab) == ["45°", "37%", "15%"] and tab.is_enabled("Take back the call")
}

test "C does nothing in a new game, while a volley is in the air or while a solution is watched" {
  tab = open_game()
  expect_no_choosing(tab)
  launch(tab, opening_volley)
  tab.click("Launch")
  expect_no_choosing(tab)

  tab.click("How to play")
  expect tab.has_text(css(".help"), "Call back, or C,")
  tab.click("Watch this canyon solved")
  for _ in 0..8 {
    wait(1s)
    expect_no_choosing(tab)
  }

  expect tally(tab).linked > 0
}

fn expect_no_choosing(tab: BrowserTab) {
  tab.press("c")
  expect tab.is_disabled("Call back") and not tab.is_visible(choose)
}

test "a robot that's called back with ten in line is launched by itself, as volley 11" {
  set_time_limit(3m)
  tab = open_game()
  launch_each(tab, nine_volleys)
  expect tally(tab) == Tally { waiting: 10, linked: 10, across: 0, fallen: 80 }
  call_back_at(tab, place_of_furthest(game_after(:first_gap, nine_volleys), right))
  expect tally(tab) == Tally { waiting: 11, linked: 9, across: 0, fallen: 80 }
  expect tab.has_text(css(".advice"), " 2 volleys left.")
  skip(tab, 9s)
  launch(tab, into_river)
  expect tally(tab).waiting == 1 and tab.has_text(css(".advice"), " 1 volley left.")
  tab.click("Launch")
  expect tab.is_visible("Volley 11 is away.")
  skip(tab, 12s)
  expect tally(tab).waiting == 0
}

fn tap_at(tab: BrowserTab, pixel: Vector) {
  tab.finger_down(css(".action"), pixel.x, pixel.y)
  tab.finger_up()
}

fn open_on_phone(width: Int, height: Int) -> BrowserTab {
  tab = open_blank_tab()
  tab.add_touch_screen()
  tab.resize(width, height)
  tab.visit("/")
  tab.set_frame_rate(5)
  tab
}

// Nobody else is as near a point that's straight below the lowest robot.
test "on a phone, either way up, a tap within 24 pixels calls a robot back" {
  set_time_limit(2m)
  (width, height) = each((390, 844), (844, 390))
  tab = open_on_phone(width, height)
  launch(tab, opening_volley)
  lowest = pixel_of(tab, lowest_after([opening_volley]))
  tab.tap("Call back")
  tap_at(tab, lowest + at(0.0, 25.5))
  expect tab.is_visible(nobody_there)

  tab.tap("Call back")
  expect tab.is_visible(choose)
  tap_at(tab, lowest + at(0.0, each(0.0, 22.5)))
  expect_one_called_from_first_volley(tab)
}

// Looks over part of the picture as a player would, from the bottom up, for a linked robot's teal.
fn lowest_teal(tab: BrowserTab, from_x: Int, to_x: Int, top: Int, bottom: Int) -> Vector? {
  for rise in 1..bottom - top by 3 {
    for x in from_x..to_x by 4 {
      color = tab.color_at(css(".action"), F64(x), F64(bottom - rise))
      if (color.r, color.g, color.b) == (98, 220, 216) { return at(F64(x), F64(bottom - rise)) }
    }
  }

  none
}

test "a clump that hangs below the picture comes into sight, and its lowest is called back" {
  set_time_limit(2m)
  tab = open_game()
  launch_each(tab, below_the_picture)
  expect tally(tab) == Tally { waiting: 60, linked: 32, across: 0, fallen: 8 }
  tab.press("c")
  wait(400ms)

  // The picture is 680 pixels high.
  lowest = lowest_teal(tab, 460, 620, 620, 680) else panic("the clump is in sight")
  expect lowest.y < 670.0
  tab.point_at(css(".action"), lowest.x, lowest.y)
  tab.pointer_down()
  tab.pointer_up()
  expect tally(tab) == Tally { waiting: 61, linked: 31, across: 0, fallen: 8 }

  // In the usual view, a level throw at 60% passes through this point.
  tab.type("Angle", "0")
  click_at(tab, at(202.0, 196.0))
  expect settings(tab) == ["0°", "60%", "40%"]
}

test "on an upright phone, a robot far back on the near ledge comes into sight and is called back" {
  set_time_limit(2m)
  tab = open_on_phone(390, 844)
  launch_each(tab, far_back_on_ledge)
  expect tally(tab) == Tally { waiting: 70, linked: 30, across: 0, fallen: 0 }
  tab.tap("Call back")
  wait(400ms)
  tap_at(tab, lowest_teal(tab, 0, 32, 300, 480) else panic("the robot is in sight"))
  expect tally(tab) == Tally { waiting: 71, linked: 29, across: 0, fallen: 0 }
}
