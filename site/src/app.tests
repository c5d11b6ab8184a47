import test_tabs { BrowserTab, TestColor, css, open_blank_tab, open_tab, wait }
import ./rules/land { Spot }

with test_tabs

// The window is 800 by 500, so a pixel is two meters.
fn open_world() -> BrowserTab {
  tab = open_blank_tab()
  tab.add_gpu()
  tab.resize(800, 500)
  tab.set_frame_rate(4)
  tab.visit("/")
  wait(600ms)
  tab
}

fn color_over(tab: BrowserTab, spot: Spot) -> TestColor {
  tab.color_at(css("canvas"), F64(spot.x) / 2.0, F64(spot.y) / 2.0)
}

const midstream: Spot = Spot { x: 750, y: 500 }
const open_field: Spot = Spot { x: 620, y: 400 }

test "a blue stream runs through the pasture" {
  tab = open_world()
  (water, grass) = (color_over(tab, midstream), color_over(tab, open_field))
  expect water.b > water.r + 20 and water.b > grass.b + 20
}

test "a browser without WebGPU is told so" {
  expect open_tab("/").is_visible("This page needs a browser with WebGPU.")
}
