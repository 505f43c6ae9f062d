// What the page's tests do, in a player's terms.
import test_tabs { BrowserTab, becomes_true, css, open_tab, wait }
import ../aim { Aim }
import ../camera { Camera }
import ../canyon { Site }
import ../crew { Tally }
import ../plans
import ../vector { Vector, at }
import ./volleys { two_volleys }

// Few frames make a long game quick to test, and the game itself doesn't depend on them.
pub fn open_game() -> BrowserTab {
  tab = open_tab("/")
  tab.set_frame_rate(5)
  wait(500ms)
  tab
}

pub fn set_aim(tab: BrowserTab, aim: Aim) {
  tab.type("Angle", "{aim.angle}")
  tab.type("Strength", "{aim.strength}")
  tab.type("Spread", "{aim.spread}")
}

pub fn settings(tab: BrowserTab) -> List<Text> { tab.texts(css(".setting b")) }

// Reads the page's four figures, and expects each to be beside its own word.
pub fn tally(tab: BrowserTab) -> Tally {
  [waiting, linked, across, fallen] = tab.texts(css(".tally dd")).filter_map(text => text.to_int())
    else panic("the tally has four figures")
  expect tab.texts(css(".tally div"))
    == ["Waiting {waiting}", "Linked {linked}", "Across {across}", "Fallen {fallen}"]
  Tally { waiting, linked, across, fallen }
}

// Where a point of the canyon is on the canvas.
pub fn pixel_of(tab: BrowserTab, point: Vector, site: Site = :first_gap) -> Vector {
  box = tab.bounding_box(css(".action"))
  camera = Camera(site.canyon(), at(box.width, box.height))
  camera.origin + point * camera.scale
}

pub fn point_at(tab: BrowserTab, point: Vector) {
  pixel = pixel_of(tab, point)
  tab.point_at(css(".action"), pixel.x, pixel.y)
}

pub fn click_at(tab: BrowserTab, point: Vector, site: Site = :first_gap) {
  pixel = pixel_of(tab, point, site)
  tab.point_at(css(".action"), pixel.x, pixel.y)
  tab.pointer_down()
  tab.pointer_up()
}

// Lets this much of the game go by in fast forward, which takes a third of the frames.
pub fn skip(tab: BrowserTab, time: Duration) {
  tab.press("f")
  wait(time / 3)
  tab.press("f")
}

// Launches a volley, and waits long enough for the bridge to come to rest.
pub fn launch(tab: BrowserTab, aim: Aim) {
  set_aim(tab, aim)
  tab.click("Launch")
  skip(tab, 12s)
}

pub fn launch_each(tab: BrowserTab, volleys: [Aim]) {
  for volley in volleys { launch(tab, volley) }
}

pub const after_two_volleys = Tally { waiting: 80, linked: 19, across: 1, fallen: 0 }
pub const at_the_start = Tally { waiting: 100, linked: 0, across: 0, fallen: 0 }

pub fn open_after_two_volleys() -> BrowserTab {
  tab = open_game()
  launch_each(tab, two_volleys)
  expect tally(tab) == after_two_volleys
  tab
}

pub fn win(tab: BrowserTab, site: Site) {
  launch_each(tab, plans.for_site(site))
  skip(tab, 21s)
}

// Plays the canyon's plan, and stops as soon as the page says that nobody else will cross.
pub fn win_without_waiting(tab: BrowserTab, site: Site) {
  launch_each(tab, plans.for_site(site))
  expect becomes_true(30s, () => tab.is_visible("Everyone who could cross has crossed."))
}

// Asks for a hint, and returns what the page says once it has stopped looking.
pub fn ask(tab: BrowserTab) -> Text {
  tab.press("h")
  expect becomes_true(10s, () => not tab.has_text(css(".advice"), "Looking for a volley…"))
  tab.texts(css(".advice")).join("")
}
