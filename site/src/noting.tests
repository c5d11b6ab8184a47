// Tests of the notebook, and of going back, on the page.
import test_tabs { BrowserTab, css, open_tab, wait }
import ./looking { charted, figures, left_until_year_five, open_undrawn, saplings }

with test_tabs

test "the notebook lists her saplings as their cards tell of them, the shade and the meeting" {
  set_time_limit(12m)
  tab = left_until_year_five(800, 500)
  tab.click("Notebook")
  expect saplings(tab) == [
    "1. Mango, early spring of year 1",
    "2. Fig, early spring of year 1",
    "3. Palm, early autumn of year 1",
    "4. Guava, early winter of year 1",
    "5. Guava, early spring of year 2",
    "6. Mango, early summer of year 2",
    "7. Cecropia, early autumn of year 2",
    "8. Fig, early spring of year 3",
    "9. Guava, early spring of year 4",
  ]
  expect tab.texts(css(".meetings dd")) == ["early summer of year 4"]

  shade = charted(tab, "current")
  expect shade.size == 33 and [0, 8, 16, 24, 32].map(night => shade[night]) == [1, 7, 25, 41, 56]
  expect tab.texts(css(".chart text")).join(" ") == "0% 25% 50% 75% 100% 1 2 3 4 5 Shaded Year"

  kinds = ["mango", "fig", "palm", "guava", "guava", "mango", "cecropia", "fig", "guava"]
  for place, descendants in tab.texts(css(".sapling span")) {
    tab.click(css(".saplings li:nth-child({place + 1}) .sapling"))
    expect tab.count(css("dialog")) == 0
    expect tab.texts(css(".story h2")) == ["Her {kinds[place]}"]
    expect tab.has_text(css(".story"), " and {descendants}.")
    tab.press("n")
  }
}

test "no time passes while the notebook is open" {
  set_time_limit(12m)
  tab = open_undrawn(800, 500)
  for key in ["f", "f", "n"] { tab.press(key) }
  before = figures(tab)
  wait(5s)
  expect figures(tab) == before

  tab.press("escape")
  wait(1s)
  expect tab.texts(css(".date")) == ["Early autumn of year 1"]
}

test "the keyboard opens the notebook and chooses a sapling" {
  tab = open_tab("/")
  tab.press("n")
  expect tab.texts(css(".meetings dd")) == ["not yet"]
  for key in ["tab", "tab", "enter"] { tab.press(key) }
  expect tab.texts(css(".story h2")) == ["Her mango"]
}

test "an unplanted pasture's notebook says so" {
  tab = open_tab("/")
  tab.click("Start over")
  tab.click("New pasture")
  tab.click("Notebook")
  expect tab.is_visible("Nothing has been planted yet.") and saplings(tab).is_empty()
  expect charted(tab, "current").size == 1
}
