// Tests of what a tap on the land does, and of when it does nothing. The window is 1280 by 800.
import shading { Vec2, vec2 }
import test_tabs { BrowserTab, css, wait }
import extra/gestures
import ./lens { Lens }
import ./looking { reopen_undrawn }
import ./rules/notes { hers_until_year_five }
import ./rules/saves

with test_tabs

const whole_land: Lens = Lens { width: 1280.0, height: 800.0 }

fn click_land(tab: BrowserTab, point: Vec2, lens: Lens = whole_land) {
  (x, y) = lens.pixel_of(point)
  tab.point_at(css("canvas"), x, y)
  tab.pointer_down()
  tab.pointer_up()
}

fn cards(tab: BrowserTab) -> List<Text> { tab.texts(css(".story h2")) }

// ## Which tree

test "a mango is picked over the palm that it hides, until the palm is drawn bright over it" {
  set_time_limit(12m)
  tab = reopen_undrawn(1280, 800, saves.write(hers_until_year_five()))
  for point in [vec2(690, 376), vec2(687, 387)] {
    click_land(tab, point)
    expect cards(tab) == ["A wild mango"]
    tab.press("escape")
  }

  var zoomed = whole_land
  zoom_in = gestures.key(KeyEvent { key: "+", target_is_self: true }, 1280.0, 800.0)
  tab.press("+")
  zoomed.follow(zoom_in else panic("+ zooms in"))
  for point in [vec2(689, 394), vec2(687, 387)] {
    click_land(tab, point, lens: zoomed)
    wait(250ms)
    expect cards(tab) == ["A wild palm"]
  }
}
