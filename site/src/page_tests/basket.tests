// Tests of the basket, where the visitor chooses what to plant.
import test_tabs { css, open_tab, wait }
import ../rules/fruit { Fruit }
import ../rules/land { Spot }
import ./helpers/opening { open_undrawn }
import ./helpers/pasture { open_field }
import ./helpers/pointing { tap_over }
import ./helpers/reading { cards, left_in_basket, saved_plantings }

with test_tabs

test "the tip on each fruit says when it's ripest, and how soon its seedlings bear" {
  tab = open_tab("/")
  for (fruit, tip) in [
    ("Guava", "Ripest in late spring. Its seedlings bear in 4 nights."),
    ("Mango", "Ripest in late summer. Its seedlings bear in 6 nights."),
    ("Palm", "Ripest in late autumn. Its seedlings bear in 5 nights."),
    ("Cecropia", "Ripest in late winter. Its seedlings bear in 3 nights."),
    ("Fig", "A small crop all year. Its seedlings bear in 6 nights."),
  ] {
    tab.hover(fruit)
    wait(500ms)
    expect tab.texts(css("[role=tooltip]")) == [tip]
  }
}

test "with the basket empty, a tap says so and plants nothing" {
  set_time_limit(12m)
  tab = open_undrawn(1280, 800)
  tab.click("Pause")
  for y in [250, 350, 450, 550] { tap_over(tab, Spot { x: 1000, y: i16(y) }) }
  tap_over(tab, open_field)
  expect tab.is_visible("Her basket is empty.") and saved_plantings(tab).size == 6
}

test "choosing a fruit closes the card, and the next tap plants that kind" {
  set_time_limit(12m)
  tab = open_undrawn(1280, 800)
  for button in ["Pause", "Follow a bat"] { tab.click(button) }
  expect cards(tab).size == 1
  tab.click("Palm")
  expect cards(tab).is_empty()

  wait(1s)
  tap_over(tab, open_field)
  expect saved_plantings(tab)[2..].map(planted => (planted.fruit, planted.at))
    == [(Fruit.palm, open_field)]
  expect left_in_basket(tab) == "3 saplings left."
}
