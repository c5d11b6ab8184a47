// Tests that the panels fit the window.
import test_tabs { css, open_tab }

with test_tabs

test "on a phone that's held sideways, a bat's card leaves most of the land in sight" {
  set_time_limit(2m)
  tab = open_tab("/")
  tab.resize(667, 375)
  tab.press("b")
  expect tab.bounding_box(css(".story")).width < 667.0 / 2.0
}

test "the panels fit the window and keep clear of each other, with a card or without" {
  set_time_limit(4m)
  tab = open_tab("/")
  for (short, long) in [(320, 568), (360, 640), (375, 667), (390, 844), (768, 1024)] {
    for (width, height) in [(short, long), (long, short)] {
      tab.resize(width, height)
      for key in ["escape", "b"] {
        tab.press(key)
        expect not tab.overflows_horizontally(css(".panel"))
        panels = tab.bounding_boxes(css(".panel"))
        for place, panel in panels {
          expect panel.x >= 0.0 and panel.x + panel.width <= F64(width)
          expect panel.y >= 0.0 and panel.y + panel.height <= F64(height)
          expect not panels[..place].any(other => other.overlaps(panel))
        }
      }
    }
  }
}
