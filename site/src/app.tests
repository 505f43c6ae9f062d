import test_tabs { BrowserTab, css, open_tab, wait }

with test_tabs

test "there's red rock under each ledge, and a gap between them" {
  tab = open_tab("/")
  wait(100ms)
  for x in [100.0, 1180.0] {
    rock = tab.color_at(css(".scenery"), x, 380.0)
    expect rock.r > rock.b + 40
  }

  gap = tab.color_at(css(".scenery"), 540.0, 560.0)
  expect gap.r < gap.b + 20
}

fn tally(tab: BrowserTab) -> List<Text> { tab.texts(css(".tally div")) }

test "a volley at the far wall links ten, and one into the river loses ten" {
  tab = open_tab("/")
  tab.set_frame_rate(5)
  expect tally(tab) == ["Waiting 100", "Linked 0", "Across 0", "Fallen 0"]
  tab.click("Launch")
  expect tab.is_disabled("Launch")
  wait(6s)
  expect tally(tab) == ["Waiting 90", "Linked 10", "Across 0", "Fallen 0"]

  tab.type("Angle", "60")
  tab.type("Strength", "60")
  expect tab.texts(css(".setting")) == ["Angle 60°", "Strength 60%", "Spread 0%"]
  tab.click("Launch")
  wait(6s)
  expect tally(tab) == ["Waiting 80", "Linked 10", "Across 0", "Fallen 10"]
}
