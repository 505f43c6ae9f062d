// How the page fits its screen.
import test_tabs { BrowserTab, css, wait }
import ../support/playing { ask, open_after_two_volleys, open_game }

with test_tabs

// Phones either way up, a tablet, a desktop, and widths at which the style sheet changes its
// layout.
const screens: List<(Int, Int)> = [
  (320, 640), (340, 640), (390, 800), (561, 800), (568, 320), (667, 375), (740, 900), (800, 1100),
  (861, 700), (932, 430), (1200, 700),
]

fn expect_fit(tab: BrowserTab, width: Int, height: Int) {
  tab.resize(width, height)
  expect not tab.overflows_horizontally(css("html, header, .controls, .setting, .actions button"))
  for box in tab.bounding_boxes(css("button, input, .tally, .advice")) {
    expect box.x + box.width <= F64(width) and box.y + box.height <= F64(height)
  }

  for box in tab.bounding_boxes(css(".controls input")) { expect box.width >= 85.0 }
}

test "on every screen everything fits, the buttons keep their words and the sliders have room" {
  tab = open_game()
  for (width, height) in screens { expect_fit(tab, width, height) }
}

test "on a phone, either way up, a hint's words are clear of the picture and everything still fits" {
  set_time_limit(3m)
  tab = open_after_two_volleys()
  tab.press("r")
  expect ask(tab).starts_with("This volley")
  for (width, height) in [(340, 640), (390, 800), (568, 320), (667, 375), (932, 430)] {
    expect_fit(tab, width, height)
    words = tab.bounding_box(css(".advice"))
    expect words.y + words.height <= tab.bounding_box(css(".action")).y
  }
}

test "the help opens at its beginning, with a way to close it in view, on every screen" {
  (width, height) = each(screens)
  tab = open_game()
  tab.resize(width, height)
  tab.click("How to play")
  wait(1s)
  help = tab.bounding_box(css(".help"))
  for box in tab.bounding_boxes(css(".help h2, .help .primary")) {
    expect help.y <= box.y and box.y + box.height <= help.y + help.height
  }
}
