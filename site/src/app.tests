import test_tabs { css, open_tab, wait }

with test_tabs

test "there's red rock under each ledge, and a gap between them" {
  tab = open_tab("/")
  wait(100ms)
  for x in [100.0, 1180.0] {
    rock = tab.color_at(css(".scenery"), x, 380.0)
    expect rock.r > rock.b + 40
  }

  gap = tab.color_at(css(".scenery"), 540.0, 560.0)
  expect gap.r < gap.b + 20
}
