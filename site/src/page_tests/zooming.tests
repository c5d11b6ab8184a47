// Tests of zooming and dragging the view.
import test_tabs { wait }
import ./helpers/looking { color_over, is_gold, is_mostly, is_violet }
import ./helpers/opening { open_world }
import ./helpers/pasture { her_fig, her_mango, midstream, open_field }
import ./helpers/pointing { point_over }
import ./helpers/reading { left_in_basket }

with test_tabs

test "the view zooms, pans without planting, and turns to fit a phone" {
  set_time_limit(12m)
  tab = open_world()
  tab.press("p")
  tab.press("+")
  tab.press("+")
  wait(250ms)
  expect not is_mostly(tab, her_mango, is_gold)

  before_drag = color_over(tab, midstream)
  point_over(tab, open_field)
  tab.pointer_down()
  point_over(tab, her_fig)
  tab.pointer_up()
  wait(250ms)
  expect color_over(tab, midstream) != before_drag
  expect left_in_basket(tab) == "4 saplings left."

  tab.press("0")
  tab.resize(500, 800)
  wait(250ms)
  expect is_mostly(tab, her_fig, is_violet)
}
