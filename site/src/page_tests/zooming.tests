// Tests of zooming and dragging the view.
import test_tabs { css, wait }
import ../rules/fruit { Fruit }
import ../rules/land { Spot }
import ./helpers/looking { color_over, is_gold, is_mostly, is_violet }
import ./helpers/opening { open_undrawn, open_world }
import ./helpers/pasture { her_fig, her_mango, midstream, open_field }
import ./helpers/pointing { point_over, tap_at }
import ./helpers/reading { cards, left_in_basket, saved_plantings }

with test_tabs

test "the view zooms, pans without planting, and turns to fit a phone" {
  set_time_limit(12m)
  tab = open_world()
  tab.press("p")
  tab.press("+")
  tab.press("+")
  wait(250ms)
  expect not is_mostly(tab, her_mango, is_gold)

  before_drag = color_over(tab, midstream)
  point_over(tab, open_field)
  tab.pointer_down()
  point_over(tab, her_fig)
  tab.pointer_up()
  wait(250ms)
  expect color_over(tab, midstream) != before_drag
  expect left_in_basket(tab) == "4 saplings left."

  tab.press("0")
  tab.resize(500, 800)
  wait(250ms)
  expect is_mostly(tab, her_fig, is_violet)
}

test "the wheel zooms in on the pointer, and out as far as the whole land" {
  set_time_limit(12m)
  (tab, zooms_out) = (open_undrawn(1280, 800), each(false, true))
  tab.click("Pause")
  tab.scroll_by(css("canvas"), 0.0, -300.0)
  if zooms_out { tab.scroll_by(css("canvas"), 0.0, 900.0) }

  // This is where her mango is while the whole land shows.
  tap_at(tab, (360.0, 376.0))
  if zooms_out {
    expect cards(tab) == ["Her mango"]
  } else {
    expect saved_plantings(tab)[2..].map(planted => (planted.fruit, planted.at))
      == [(Fruit.fig, Spot { x: 541, y: 478 })]
  }
}
