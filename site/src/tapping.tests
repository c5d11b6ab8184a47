// Tests of what a tap on the land does, and of when it does nothing. The window is 1280 by 800.
import json
import shading { Vec2, vec2 }
import test_tabs { BrowserTab, css, wait }
import extra/gestures
import ./lens { Lens }
import ./looking { open_undrawn, reopen_undrawn, saplings }
import ./rules/notes { hers_until_year_five }
import ./rules/saves { Save }

with test_tabs

const whole_land: Lens = Lens { width: 1280.0, height: 800.0 }

type Hand = mouse | finger

// Clicks or taps this pixel of the window, where the target has to be.
fn Hand.tap(self, tab: BrowserTab, target: Str, x: F64, y: F64) {
  box = tab.bounding_box(target)
  match self {
    :mouse => {
      tab.point_at(target, x - box.x, y - box.y)
      tab.pointer_down()
      tab.pointer_up()
    }
    :finger => {
      tab.finger_down(target, x - box.x, y - box.y)
      tab.finger_up()
    }
  }
}

fn click_land(tab: BrowserTab, point: Vec2, lens: Lens = whole_land) {
  (x, y) = lens.pixel_of(point)
  Hand.mouse.tap(tab, css("canvas"), x, y)
}

fn middle_of(tab: BrowserTab, target: Str) -> (F64, F64) {
  box = tab.bounding_box(target)
  (box.x + box.width / 2.0, box.y + box.height / 2.0)
}

fn left_in_basket(tab: BrowserTab) -> Text { tab.texts(css(".advice strong")).join("") }

fn saved_fruits(tab: BrowserTab) -> List<Text> {
  saved = json.decode<Save>(tab.stored(:local, "pasture") else return [])
  saved.current.plantings.map(planting => "{planting.fruit.name}")
}

fn cards(tab: BrowserTab) -> List<Text> { tab.texts(css(".story h2")) }

// ## Which tree

test "a mango is picked over the palm that it hides, until the palm is drawn bright over it" {
  set_time_limit(12m)
  tab = reopen_undrawn(1280, 800, saves.write(hers_until_year_five()))
  for point in [vec2(690, 376), vec2(687, 387)] {
    click_land(tab, point)
    expect cards(tab) == ["A wild mango"]
    tab.press("escape")
  }

  var zoomed = whole_land
  zoom_in = gestures.key(KeyEvent { key: "+", target_is_self: true }, 1280.0, 800.0)
  tab.press("+")
  zoomed.follow(zoom_in else panic("+ zooms in"))
  for point in [vec2(689, 394), vec2(687, 387)] {
    click_land(tab, point, lens: zoomed)
    wait(250ms)
    expect cards(tab) == ["A wild palm"]
  }
}

// ## Double-clicks

test "a double-click on Go back only goes back, and a click there a second later plants" {
  set_time_limit(12m)
  (tab, hand) = (open_undrawn(1280, 800), each(Hand.all))
  tab.click("Notebook")
  (x, y) = middle_of(tab, "Go back to sapling 2")
  for target in ["Go back to sapling 2", css("canvas")] { hand.tap(tab, target, x, y) }
  expect left_in_basket(tab) == "5 saplings left." and saved_fruits(tab) == ["mango"]
  tab.press("n")
  expect saplings(tab) == ["1. Mango, early spring of year 1"]

  tab.press("escape")
  wait(1s)
  hand.tap(tab, css("canvas"), x, y)
  expect left_in_basket(tab) == "4 saplings left." and saved_fruits(tab) == ["mango", "fig"]
}

test "a double-click that closes a card plants nothing, but a quick click far from Close does" {
  set_time_limit(12m)
  (tab, open_ground) = (open_undrawn(1280, 800), vec2(800, 313))
  tab.click("Pause")
  for is_on_close in [true, false] {
    tab.click("Follow a bat")
    wait(1s)
    if is_on_close {
      tab.double_click("Close")
    } else {
      for _ in 0..2 { click_land(tab, open_ground) }
    }

    expect cards(tab).is_empty() and left_in_basket(tab) == "4 saplings left."
    expect tab.stored_keys(:local).is_empty()
  }

  tab.click("Follow a bat")
  tab.click("Close")
  wait(100ms)
  click_land(tab, open_ground)
  expect left_in_basket(tab) == "3 saplings left." and saved_fruits(tab) == ["mango", "fig", "fig"]
}

test "a double-click on New pasture leaves it unplanted" {
  set_time_limit(12m)
  tab = open_undrawn(1280, 800)
  tab.click("Start over")
  tab.double_click("New pasture")
  expect left_in_basket(tab) == "6 saplings left." and saved_fruits(tab).is_empty()
  expect cards(tab).is_empty() and tab.count(css(".toast")) == 0
}
