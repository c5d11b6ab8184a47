// Tests of what a tap on the land plants or picks, and of the mark that shows where it would plant.
import shading { vec2 }
import test_tabs { css, wait }
import extra/gestures
import ../lens { Lens }
import ../rules/helpers/playing { hers_until_year_five }
import ../rules/land { Spot }
import ../rules/saves
import ./helpers/looking { brightness, color_over, is_gold, is_mostly }
import ./helpers/opening { open_save, open_undrawn, open_world }
import ./helpers/pasture { her_mango, midstream, open_field }
import ./helpers/pointing { point_over, tap_at, tap_over }
import ./helpers/reading { cards, left_in_basket }

with test_tabs

// ## Planting

test "a tap plants the chosen kind under the pointer, but not in the stream" {
  set_time_limit(12m)
  tab = open_world()
  tap_over(tab, midstream)
  expect tab.is_visible("She can only plant in the open pasture.")
  expect left_in_basket(tab) == "4 saplings left."
  expect not is_mostly(tab, open_field, is_gold)

  tab.click("Mango")
  point_over(tab, open_field)
  wait(250ms)
  expect is_gold(color_over(tab, Spot { x: open_field.x + 26, y: open_field.y }))

  tap_over(tab, open_field)
  wait(250ms)
  expect is_mostly(tab, open_field, is_gold)
  expect left_in_basket(tab) == "3 saplings left."
  expect not tab.is_checked("Leave it to her")
}

test "a right click plants nothing" {
  set_time_limit(12m)
  tab = open_world()
  point_over(tab, open_field)
  tab.right_click(css("canvas"))
  expect left_in_basket(tab) == "4 saplings left."

  tap_over(tab, open_field)
  expect left_in_basket(tab) == "3 saplings left."
}

test "the mark for a sapling stays under the pointer when a key moves the view" {
  set_time_limit(12m)
  tab = open_world()
  point_over(tab, open_field)
  tab.press("+")
  wait(250ms)
  expect brightness(tab, open_field.point()) > 200
}

test "the mark for a sapling shows just where a tap would plant one" {
  set_time_limit(48m)
  tab = open_world()
  tab.press("p")
  for (at, has_card, plants) in [
    (midstream, false, false),
    (open_field, true, false),
    (Spot { x: her_mango.x, y: her_mango.y - 26 }, false, false),
    (open_field, false, true),
  ] {
    tab.press(if has_card { "b" } else { "escape" })
    wait(250ms)
    unmarked = color_over(tab, at)
    point_over(tab, at)
    wait(250ms)
    expect (color_over(tab, at) != unmarked) == plants

    tap_over(tab, at)
    expect left_in_basket(tab) == "{if plants { 3 } else { 4 }} saplings left."
  }
}

// ## Picking

test "a mango is picked over the palm that it hides, until the palm is drawn bright over it" {
  set_time_limit(12m)
  tab = open_undrawn(1280, 800)
  open_save(tab, saves.write(hers_until_year_five()))
  for at in [Spot { x: 690, y: 376 }, Spot { x: 687, y: 387 }] {
    tap_over(tab, at)
    expect cards(tab) == ["A wild mango"]
    tab.press("escape")
  }

  var zoomed = Lens { width: 1280.0, height: 800.0 }
  zoom_in = gestures.key(KeyEvent { key: "+", target_is_self: true }, 1280.0, 800.0)
  tab.press("+")
  zoomed.follow(zoom_in else panic("+ zooms in"))
  for point in [vec2(689, 394), vec2(687, 387)] {
    tap_at(tab, zoomed.pixel_of(point))
    wait(250ms)
    expect cards(tab) == ["A wild palm"]
  }
}

test "the finger that closes a card presses nothing in the basket that comes back under it" {
  set_time_limit(12m)
  tab = open_undrawn(390, 780)
  tab.press("p")
  for control in tab.bounding_boxes(css(".basket button, .basket input")) {
    tab.press("b")
    tap_at(tab, (control.x + control.width / 2.0, control.y + control.height / 2.0), hand: :finger)
    tab.press("escape")
    expect tab.texts(css(".kind[aria-pressed=true]")) == ["Fig"]
    expect tab.is_checked("Leave it to her")
  }
}
