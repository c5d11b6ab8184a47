// Tests of the notebook, and of going back, on the page.
import shading { vec2 }
import test_tabs { BoundingBox, BrowserTab, TestColor, becomes_true, css, open_tab, wait }
import ../picture/marks
import ../rules/fruit { Fruit }
import ../rules/helpers/playing { hers_until_year_five }
import ../rules/land { Spot }
import ./helpers/looking { color_over, skip }
import ./helpers/opening { open_undrawn }
import ./helpers/pointing { tap_over }
import ./helpers/reading {
  bat_cards, cards, charted, figures, is_paused_with_nothing_open, left_in_basket, readout,
  saplings,
}
import ./helpers/working { go_back_to, hurry_to, left_until_year_five, start_over }

with test_tabs

test "the notebook lists her saplings as their cards tell of them, the shade and the meeting" {
  set_time_limit(12m)
  tab = left_until_year_five(800, 500)
  expect tab.count(css(".basket")) == 0
  tab.click("Notebook")
  expect saplings(tab) == [
    "1. Mango, early spring of year 1",
    "2. Fig, early spring of year 1",
    "3. Palm, early autumn of year 1",
    "4. Guava, early winter of year 1",
    "5. Guava, early spring of year 2",
    "6. Mango, early summer of year 2",
    "7. Cecropia, early autumn of year 2",
    "8. Fig, early spring of year 3",
    "9. Guava, early spring of year 4",
  ]
  expect tab.texts(css(".meetings dd")) == ["early summer of year 4"]

  shade = charted(tab, "current")
  expect shade.size == 33 and [0, 8, 16, 24, 32].map(night => shade[night]) == [1, 6, 25, 41, 53]
  expect tab.texts(css(".chart text")).join(" ") == "0% 25% 50% 75% 100% 1 2 3 4 5 Shaded Year"

  kinds = ["mango", "fig", "palm", "guava", "guava", "mango", "cecropia", "fig", "guava"]
  for place, descendants in tab.texts(css(".sapling span")) {
    tab.click(css(".saplings li:nth-child({place + 1}) .sapling"))
    expect tab.count(css("dialog")) == 0
    expect cards(tab) == ["Her {kinds[place]}"]
    expect tab.has_text(css(".story"), " and {descendants}.")
    tab.press("n")
    wait(750ms)  // Otherwise the next click could be the second half of this one.
  }
}

test "no time passes while the notebook is open" {
  set_time_limit(12m)
  tab = open_undrawn(800, 500)
  for key in ["f", "f", "n"] { tab.press(key) }
  before = figures(tab)
  wait(5s)
  expect figures(tab) == before

  tab.press("escape")
  wait(1s)
  expect tab.texts(css(".date")) == ["Early autumn of year 1"]
}

test "the keyboard opens the notebook and chooses a sapling" {
  tab = open_tab("/")
  tab.press("n")
  expect tab.texts(css(".meetings dd")) == ["not yet"]
  for key in ["tab", "tab", "enter"] { tab.press(key) }
  expect cards(tab) == ["Her mango"]
}

test "an unplanted pasture's notebook says so" {
  tab = open_tab("/")
  start_over(tab)
  tab.click("Notebook")
  expect tab.is_visible("Nothing has been planted yet.") and saplings(tab).is_empty()
  expect charted(tab, "current").size == 1
}

test "going back, planting nothing, switching, and choosing which try to keep" {
  set_time_limit(20m)
  tab = left_until_year_five(800, 500)
  (of_nine, bats) = (figures(tab), bat_cards(tab))
  for key in ["b", "p"] { tab.press(key) }
  go_back_to(tab, 3)
  expect is_paused_with_nothing_open(tab) and not tab.is_checked("Leave it to her")
  expect figures(tab)[0] == "early autumn of year 1" and figures(tab)[2..4] == ["2%", "655 m"]
  expect left_in_basket(tab) == "4 saplings left."

  hurry_to(tab, "Early spring of year 7")
  of_two = figures(tab)
  tab.press("n")
  expect saplings(tab).size == 2
  expect tab.is_visible("By early spring of year 5: 11% shaded, against 53% on the earlier try.")
  expect tab.texts(css(".meetings dd")) == ["not yet", "early summer of year 4"]
  expect (charted(tab, "current").size, charted(tab, "earlier").size) == (49, 33)

  tab.click("Switch tries")
  expect is_paused_with_nothing_open(tab)
  expect figures(tab) == of_nine and bat_cards(tab) == bats

  before = readout(tab)
  go_back_to(tab, 9)
  expect tab.texts(css(".offer small")) == [
    "9 saplings, and 53% shaded by early spring of year 5",
    "2 saplings, and {of_two[2]} shaded by early spring of year 7",
  ]
  tab.click("Cancel")
  tab.press("escape")
  expect readout(tab) == before

  go_back_to(tab, 9)
  tab.click(css(".offer", showing: "2 saplings"))
  expect is_paused_with_nothing_open(tab) and figures(tab)[0] == "early spring of year 4"
  expect left_in_basket(tab) == "1 sapling left."
  tab.press("n")
  expect tab.is_visible("By early spring of year 4: 41% shaded, against 10% on the earlier try.")
}

test "she grows the same forest again, whatever the pace and whatever is looked at" {
  set_time_limit(20m)
  tab = left_until_year_five(800, 500)
  tab.press("n")
  planted = saplings(tab)
  tab.press("escape")
  wait(10s)
  go_back_to(tab, 3)
  tab.click("Leave it to her")
  tab.click("1×")
  expect becomes_true(250ms, () => tab.is_visible("The restorer has planted a palm."))
  for key in ["b", "f", "r", "n", "escape", "b", "+", "s", "escape"] {
    tab.press(key)
    wait(500ms)
  }

  expect not tab.has_text(css(".toasts"), "The two forests have met.")
  hurry_to(tab, "Early spring of year 5")
  expect tab.count(css(".toast"), showing: "The two forests have met.") == 1
  tab.press("n")
  expect saplings(tab) == planted and charted(tab, "current") == charted(tab, "earlier")
}

fn has_color_of(kind: Fruit, color: TestColor) -> Bool {
  match kind {
    :guava => color.r > color.b > color.g and color.r > color.g + 50
    :mango => color.r > color.g > color.b + 50
    :palm => color.g > color.r > color.b + 50
    :cecropia => color.g > color.b > color.r + 50
    :fig => color.b > color.r > color.g + 20
  }
}

// Whether there's a ring of the fruit's color about this spot, with none of it in the middle. It's
// read on the slant, since a ring at the edge of the land may touch the edge of the picture.
fn is_marked(tab: BrowserTab, at: Spot, kind: Fruit) -> Bool {
  on_ring = [vec2(0.6, 0.8), vec2(-0.8, 0.6), vec2(-0.6, -0.8), vec2(0.8, -0.6)].map(
    way => color_over(tab, Spot.under(at.point() + way * marks.radius))
  )
  on_ring.all(color => has_color_of(kind, color)) and not has_color_of(kind, color_over(tab, at))
}

test "back at the start, the nine saplings are hollow marks, and a tap on one plants there" {
  set_time_limit(20m)
  (tab, nine) = (left_until_year_five(800, 500), hers_until_year_five().current.plantings)
  tab.press("n")
  tab.click("Back to the start")
  skip(tab, 10s)
  expect figures(tab) == ["early spring of year 1", "0", "1%", "985 m", "0 of 48"]
  expect left_in_basket(tab) == "6 saplings left."
  for planting in nine { expect is_marked(tab, planting.at, planting.fruit) }

  palm = nine[2].at
  tab.set_gpu_drawing(false)
  tab.click("Guava")
  tap_over(tab, palm)
  skip(tab, 250ms)
  expect not has_color_of(:palm, color_over(tab, Spot { x: palm.x + 20, y: palm.y }))
  tab.set_gpu_drawing(false)
  tap_over(tab, palm)
  expect cards(tab) == ["Her guava"]

  go_back_to(tab, 1)
  tab.click(css(".offer", showing: "9 saplings"))
  skip(tab, 250ms)
  expect left_in_basket(tab) == "6 saplings left." and is_marked(tab, palm, :palm)
}

test "the keyboard can go back, cancel, choose a try to keep, and switch" {
  tab = open_tab("/")
  for key in ["n", "tab", "tab", "tab", "tab", "tab", "enter"] { tab.press(key) }
  expect left_in_basket(tab) == "5 saplings left."
  expect not tab.is_checked("Leave it to her")

  // Escape only puts the question away.
  for key in ["n", "tab", "tab", "tab", "tab", "enter"] { tab.press(key) }
  expect tab.is_focused("Cancel")
  tab.press("escape")
  expect tab.count(css("dialog")) == 1 and tab.is_focused("Go back to sapling 1")
  for key in ["enter", "shift+tab", "enter"] { tab.press(key) }
  expect left_in_basket(tab) == "6 saplings left."

  for key in ["n", "tab", "tab", "enter"] { tab.press(key) }
  expect is_paused_with_nothing_open(tab) and figures(tab)[0] == "late summer of year 1"
  expect tab.is_checked("Leave it to her")
}

test "with nine saplings and two tries, every button can be reached with no sideways scrolling" {
  set_time_limit(12m)
  tab = left_until_year_five(800, 500)
  wait(10s)  // The toasts go, with their own buttons.
  go_back_to(tab, 9)
  tab.press("n")
  tab.click("Switch tries")
  tab.press("n")
  for (width, height) in [(320, 568), (667, 375), (320, 240), (1280, 800)] {
    tab.resize(width, height)
    tab.focus("Close the notebook")
    expect tab.count(css(".notebook button")) == 21
    for _ in 0..20 {
      tab.press("tab")
      expect is_within(tab.bounding_box(css("button:focus")), width, height)
    }

    tab.press("enter")
    expect not tab.overflows_horizontally(css("dialog"))
    for _ in 0..2 {
      tab.press("shift+tab")
      expect is_within(tab.bounding_box(css(".offer:focus")), width, height)
    }

    tab.press("escape")
  }
}

fn is_within(box: BoundingBox, width: Int, height: Int) -> Bool {
  0.0 <= box.x <= F64(width) - box.width and 0.0 <= box.y <= F64(height) - box.height
}
