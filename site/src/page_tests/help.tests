// Tests of the dialog that says how it works.
import test_tabs { css, open_tab }

with test_tabs

test "the help opens by its key, and closes" {
  tab = open_tab("/")
  tab.press("?")
  expect tab.has_text(css("dialog"), "nine saplings")
  expect tab.has_text(
    css("dialog"),
    "a glade around each of her trees, so no seed takes root within 60 m of",
  )
  expect tab.has_text(css("dialog"), "earlier try") and tab.is_visible("Open the notebook")
  tab.click("Back to the bats")
  expect tab.count(css("dialog")) == 0
}

test "the help starts at its top, however short the window" {
  set_time_limit(2m)
  tab = open_tab("/")
  for height in [320, 640, 1000] {
    tab.resize(600, height)
    tab.press("?")
    expect tab.bounding_box(css(".help h2")).y > tab.bounding_box(css(".help")).y
    tab.press("escape")
  }
}
