// Tests that the keyboard can aim, tap and zoom.
import test_tabs { css, wait }
import ./helpers/looking { is_gold, is_mostly }
import ./helpers/opening { open_undrawn, open_world }
import ./helpers/pasture { her_mango }
import ./helpers/pointing { middle_of }
import ./helpers/reading { cards, left_in_basket }
import ./helpers/working { aim_at_her_mango }

with test_tabs

test "someone with only a keyboard can read a tree's card, and plant" {
  set_time_limit(12m)
  tab = open_undrawn(1280, 800)
  aim_at_her_mango(tab)
  tab.press("t")
  expect cards(tab) == ["Her mango"]

  tab.press_in("Guava", "enter")
  for _ in 0..5 { tab.press("shift+right") }
  tab.press("shift+down")
  tab.press("t")
  expect left_in_basket(tab) == "3 saplings left."
  tab.press("t")
  expect cards(tab) == ["Her guava"]
}

test "the zoom keys still work after a button has been used" {
  set_time_limit(12m)
  tab = open_world()
  tab.click("Pause")
  for _ in 0..2 { tab.press("+") }
  wait(250ms)
  expect not is_mostly(tab, her_mango, is_gold)
}

test "keys aim, tap and zoom, whichever control has the focus" {
  set_time_limit(12m)
  tab = open_undrawn(1280, 800)
  aim_at_her_mango(tab)
  for _ in 0..tab.count(css("button, input")) {
    for key in ["tab", "shift+down", "t"] { tab.press(key) }
    expect cards(tab) == ["Her mango"]

    // The zoom takes the tree from under the cross, so this tap is on grass, and closes the card.
    for key in ["+", "t"] { tab.press(key) }
    expect cards(tab).is_empty()
    for key in ["0", "shift+up"] { tab.press(key) }
  }
}

test "the key that taps plants nothing until the cross shows, and then plants under it" {
  set_time_limit(12m)
  tab = open_world()
  for key in ["p", "t"] { tab.press(key) }
  expect left_in_basket(tab) == "4 saplings left."

  for key in ["shift+right", "shift+right", "shift+up", "t"] { tab.press(key) }
  (x, y) = middle_of(tab, css(".cross"))
  tab.point_at(css("canvas"), x, y)
  expect tab.count(css(".cross")) == 0
  tab.pointer_down()
  tab.pointer_up()
  expect cards(tab) == ["Her fig"]
}

test "holding the key that taps is only one tap" {
  set_time_limit(12m)
  tab = open_undrawn(1280, 800)
  for key in ["shift+right", "b"] { tab.press(key) }
  tab.key_down("t")
  tab.key_repeat("t")
  expect cards(tab).is_empty()
  expect left_in_basket(tab) == "4 saplings left."
}
