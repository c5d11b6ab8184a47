// Tests of when the second half of a double-click is ignored. The window is 1280 by 800.
import test_tabs { BoundingBox, BrowserTab, css, wait }
import ../rules/helpers/playing { hers_until_year_five }
import ../rules/land { Spot }
import ../rules/notes { Notes }
import ../rules/saves
import ../rules/tries { Try }
import ./helpers/opening { open_save, open_undrawn }
import ./helpers/pasture { midstream, open_field }
import ./helpers/pointing { Hand, middle_of, tap_at, tap_over }
import ./helpers/reading { cards, left_in_basket, outcome, saplings, saved_fruits }
import ./helpers/working { go_back_to }

with test_tabs

test "a double-click on Go back only goes back, and a click there a second later plants" {
  set_time_limit(12m)
  (tab, hand) = (open_undrawn(1280, 800), each(Hand.all))
  tab.click("Notebook")
  pixel = middle_of(tab, "Go back to sapling 2")
  for target in ["Go back to sapling 2", css("canvas")] {
    tap_at(tab, pixel, target: target, hand: hand)
  }

  expect left_in_basket(tab) == "5 saplings left." and saved_fruits(tab) == ["mango"]
  tab.press("n")
  expect saplings(tab) == ["1. Mango, early spring of year 1"]

  tab.press("escape")
  wait(1s)
  tap_at(tab, pixel, hand: hand)
  expect left_in_basket(tab) == "4 saplings left." and saved_fruits(tab) == ["mango", "fig"]
}

test "a double-click that closes a card plants nothing, but a quick click far from Close does" {
  set_time_limit(12m)
  (tab, open_ground) = (open_undrawn(1280, 800), Spot { x: 800, y: 313 })
  tab.click("Pause")
  for is_on_close in [true, false] {
    tab.click("Follow a bat")
    wait(1s)
    if is_on_close {
      tab.double_click("Close")
    } else {
      for _ in 0..2 { tap_over(tab, open_ground) }
    }

    expect cards(tab).is_empty() and left_in_basket(tab) == "4 saplings left."
    expect tab.stored_keys(:local).is_empty()
  }

  tab.click("Follow a bat")
  tab.click("Close")
  wait(100ms)
  tap_over(tab, open_ground)
  expect left_in_basket(tab) == "3 saplings left." and saved_fruits(tab) == ["mango", "fig", "fig"]
}

test "a double-click on New pasture leaves it unplanted" {
  set_time_limit(12m)
  tab = open_undrawn(1280, 800)
  tab.click("Start over")
  tab.double_click("New pasture")
  expect left_in_basket(tab) == "6 saplings left." and saved_fruits(tab).is_empty()
  expect cards(tab).is_empty() and tab.count(css(".toast")) == 0
}

// Each part of the page that has buttons, and where they are.
table Screen | holder: Str {
  controls   | ".controls"
  basket     | ".basket"
  card       | ".story"
  toast      | ".toast"
  notebook   | ".notebook"
  which_try  | ".keeping"
  help       | ".help"
  start_over | "dialog"
}

// The card is of this wild tree, since that has a button for its parent.
fn Screen.bring_up(self, tab: BrowserTab, wild: Spot) {
  match self {
    :controls | :basket => {}
    :card => tap_over(tab, wild)
    :toast => tap_over(tab, midstream)
    :notebook => tab.press("n")
    :which_try => go_back_to(tab, 1)
    :help => {
      tab.resize(1280, 1800)  // Otherwise its button is over the basket.
      tab.press("?")
    }
    :start_over => tab.click("Start over")
  }

  wait(750ms)
}

test "whichever button is clicked or tapped, the land beside it ignores the next half second" {
  set_time_limit(20m)
  screen = each(Screen.all)
  var opening = Try.opening(1)
  opening.leave_to_her(false)
  wild = opening.now.pasture.woods.trees.last() else panic("some seeds have come up")
  saved = saves.write(Notes(opening, earlier: Try(1)))
  tab = open_undrawn(1280, 800)
  open_save(tab, saved)
  screen.bring_up(tab, wild.at)
  buttons = tab.bounding_boxes(css("{screen.holder} :is(button, label)"))
  var buttons_tested = 0
  for place, button in buttons {
    if place > 0 {
      open_save(tab, saved)
      screen.bring_up(tab, wild.at)
    }

    // This is near the button's foot, so that there's land close below it even if it stays.
    (x, y) = (button.x + button.width / 2.0, button.y + button.height - 4.0)
    hand = Hand.all[place % 2]
    tap_at(tab, (x, y), target: css(screen.holder), hand: hand)
    if tab.count(css("dialog")) > 0 { continue }
    panels = tab.bounding_boxes(css(".panel"))
    below = [0.0, 18.0, 29.0]
        .map(down => BoundingBox { x, y: y + down, width: 1.0, height: 1.0 })
        .first_where(pixel => not panels.any(panel => panel.overlaps(pixel)))
      else continue

    before = outcome(tab)
    tap_at(tab, (below.x, below.y), hand: hand)
    expect outcome(tab) == before
    wait(750ms)
    tap_at(tab, (below.x, below.y), hand: hand)
    expect outcome(tab) != before
    buttons_tested += 1
  }

  expect buttons_tested > 0
}

test "a double-click outside the notebook or the help only closes it" {
  set_time_limit(12m)
  (tab, hand) = (open_undrawn(1280, 800), each(Hand.all))
  tab.press("p")
  for key in ["n", "?"] {
    before = outcome(tab)
    tab.press(key)
    for target in ["dialog", "canvas"] {
      tap_at(tab, (1100.0, 620.0), target: css(target), hand: hand)
    }

    expect tab.count(css("dialog")) == 0 and outcome(tab) == before
    wait(1s)
  }
}

test "the second half of a double-click picks no tree by a button that has come up under it" {
  set_time_limit(12m)
  (hers, hand) = (hers_until_year_five().current, each(Hand.all))
  tab = open_undrawn(1280, 800)
  open_save(tab, saves.write(Notes(hers, earlier: Try(1))))
  go_back_to(tab, 1)
  wait(1s)
  pixel = (tab.bounding_box(css(".saplings")).x + 20.0, middle_of(tab, "Cancel").1)
  for target in ["Cancel", css(".saplings")] { tap_at(tab, pixel, target: target, hand: hand) }
  expect tab.count(css("dialog")) == 1 and cards(tab).is_empty()
  wait(1s)
  tap_at(tab, pixel, target: css(".saplings"), hand: hand)
  expect tab.count(css("dialog")) == 0 and cards(tab).size == 1

  // This palm's parent is wild too, so its card has the same button.
  tab.press("escape")
  tap_over(tab, Spot { x: 689, y: 394 })
  link = middle_of(tab, "its parent")
  tap_at(tab, link, target: "its parent", hand: hand)
  of_parent = tab.texts(css(".story"))
  tap_at(tab, link, target: "its parent", hand: hand)
  expect tab.texts(css(".story")) == of_parent
  tab.press_in("its parent", "enter")
  expect tab.texts(css(".story")) != of_parent
}

// Each is how long after a card is closed the next press begins, how far across and down it is, how
// long it's held, and whether it counts.
const second_presses: List<(Duration, F64, F64, Duration, Bool)> = [
  (490ms, 0.0, 0.0, 0s, false),
  (510ms, 0.0, 0.0, 0s, true),
  (400ms, 0.0, 0.0, 1s, false),
  (0s, -29.0, 0.0, 0s, false),
  (0s, -31.0, 0.0, 0s, true),
  (490ms, 21.0, -21.0, 0s, false),
  (0s, 22.0, -22.0, 0s, true),
]

test "a press is ignored just if it begins within half a second and 30 pixels of closing a card" {
  set_time_limit(12m)
  tab = open_undrawn(1280, 800)
  tab.press("p")
  for (delay, across, down, held, counts) in second_presses {
    tab.press("b")
    wait(1s)
    tap_at(tab, (800.0, 400.0))
    before = outcome(tab)
    wait(delay)
    tab.point_at(css("canvas"), 800.0 + across, 400.0 + down)
    tab.pointer_down()
    wait(held)
    tab.pointer_up()
    expect (outcome(tab) != before) == counts
    if counts { open_save(tab, saves.write(Notes(Try.opening(1)))) }
  }
}

test "a quick second click still counts after one that pressed no button and closed nothing" {
  set_time_limit(12m)
  tab = open_undrawn(1280, 800)
  tab.press("p")
  for _ in 0..2 { tap_over(tab, open_field) }
  expect left_in_basket(tab) == "3 saplings left." and cards(tab) == ["Her fig"]

  tab.press_in("Close", "enter")
  tap_over(tab, open_field)
  expect cards(tab) == ["Her fig"]

  tab.press("escape")
  basket = tab.bounding_box(css(".basket"))
  tap_at(tab, (500.0, basket.y + 4.0), target: css(".basket"))
  tap_at(tab, (500.0, basket.y - 10.0))
  expect left_in_basket(tab) == "2 saplings left."
}

// The stops' numbers go with the land, so they show whether it has moved.
fn place_of_land(tab: BrowserTab) -> Text? {
  tab.attribute(css(".stop-numbers line:first-of-type"), "x1")
}

test "a drag, a pinch and the keyboard all work straight after a click" {
  set_time_limit(12m)
  tab = open_undrawn(1280, 800)
  tab.press("p")
  (x, y) = middle_of(tab, "Follow a bat")
  for fingers in [2, 1] {
    tap_at(tab, (x, y), target: "Follow a bat", hand: :finger)
    before = place_of_land(tab)
    for finger in 1..=fingers {
      tab.finger_down(css("canvas"), x - F64(finger - 1) * 10.0, y + 27.0, finger: finger)
    }

    tab.finger_move(css("canvas"), x + 100.0, y + 200.0)
    for finger in 1..=fingers { tab.finger_up(finger: finger) }
    expect place_of_land(tab) != before
  }

  // This click closes the card, and the cross then comes up 26 pixels from it.
  tab.press("0")
  tap_at(tab, (640.0, 400.0))
  for key in ["shift+right", "t"] { tab.press(key) }
  expect left_in_basket(tab) == "3 saplings left."
}

test "a button that picks no tree takes both halves, so Follow a bat moves on by two" {
  set_time_limit(12m)
  tab = open_undrawn(1280, 800)
  tab.click("Pause")
  tab.double_click("Follow a bat")
  expect cards(tab) == ["Bat 2, of the west cave"]
}
