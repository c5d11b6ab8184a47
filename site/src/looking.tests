// Helpers for the tests that open the page and look at its picture.
import shading { Vec2 }
import test_tabs { BrowserTab, TestColor, becomes_true, css, wait }
import ./page_tests/helpers/opening { open_undrawn }
import ./page_tests/helpers/pointing { pixel_over }
import ./rules/land { Spot }
import ./rules/tries { Try }
import ./rules/world { World }

pub const midstream: Spot = Spot { x: 750, y: 500 }
pub const open_field: Spot = Spot { x: 620, y: 400 }

pub const her_mango: Spot = Spot { x: 450, y: 470 }
pub const her_fig: Spot = Spot { x: 1160, y: 560 }

pub fn color_over(tab: BrowserTab, spot: Spot) -> TestColor {
  (x, y) = pixel_over(tab, spot)
  tab.color_at(css("canvas"), x, y)
}

// Whether most of five places on the moonlit side of a crown have such a color, since a bat may be
// over any one.
pub fn is_mostly(tab: BrowserTab, spot: Spot, is_right: fn(TestColor) -> Bool) -> Bool {
  offsets: [(i16, i16); 5] = [(-4, -4), (-16, 0), (0, -16), (-12, -12), (-8, -2)]
  offsets.count(((x, y)) => is_right(color_over(tab, Spot { x: spot.x + x, y: spot.y + y }))) >= 3
}

pub fn is_gold(color: TestColor) -> Bool { color.r > color.g > color.b + 25 }

pub fn is_violet(color: TestColor) -> Bool { color.b > color.r > color.g + 5 }

// The same world as the page's, to say where things should be. Each frame is 15 ticks, and
// open_world lets two go by.
pub fn twin_after(frames: Int) -> World {
  var twin = Try.opening(1).now.pasture
  for _ in 0..(2 + frames) * 15 { twin.step() }
  twin
}

pub fn brightness(tab: BrowserTab, point: Vec2) -> Int {
  color = color_over(tab, Spot.under(point))
  max(color.r, max(color.g, color.b))
}

// Lets time pass without drawing, which is far quicker, and then draws one frame.
pub fn skip(tab: BrowserTab, time: Duration) {
  tab.set_gpu_drawing(false)
  wait(time - 250ms)
  tab.set_gpu_drawing(true)
  wait(250ms)
}

pub fn middle_of_first_leg(twin: World, round: [Size]) -> Vec2 {
  twin.woods.trees[round[0]].at.point().mix(twin.woods.trees[round[1]].at.point(), 0.5)
}

// A crown has its color where the light falls, and its middle may be in its own shade.
pub fn moonlit_side(trunk: Spot) -> Spot { Spot { x: trunk.x - 5, y: trunk.y - 5 } }

// Whether the ring that marks a card's bat or tree is drawn about this pixel.
pub fn is_ringed(tab: BrowserTab, x: F64, y: F64, radius: F64) -> Bool {
  [0.0, 1.0, 2.0, 3.0, 4.0, 5.0].all(angle => {
    color = tab.color_at(css("canvas"), x + angle.cos() * radius, y + angle.sin() * radius)
    min(color.r, min(color.g, color.b)) > 100
  })
}

// Plays at the fastest pace, and pauses on the first frame of this date, which has to come.
pub fn hurry_to(tab: BrowserTab, date: Str) {
  tab.click("16×")
  expect becomes_true(60s, () => tab.texts(css(".date")) == [date])
  tab.click("Pause")
}

// The opening pasture, which the restorer has planted by herself.
pub fn left_until_year_five(width: Int, height: Int) -> BrowserTab {
  tab = open_undrawn(width, height)
  hurry_to(tab, "Early spring of year 5")
  tab
}

// The date, the wild trees, the shade, the widest gap and the bats that cross.
pub fn figures(tab: BrowserTab) -> List<Text> {
  tab.texts(css(".date, .progress dd")).map(text => text.lower_ascii())
}

// The number, fruit and date of each sapling in the open notebook.
pub fn saplings(tab: BrowserTab) -> List<Text> {
  (names, dates) = (tab.texts(css(".sapling strong")), tab.texts(css(".sapling small")))
  List.filled_by(names.size, place => "{names[place]}, {dates[place]}")
}

// The shade at each dusk, as it's read off a line of the chart against the axis of percents.
pub fn charted(tab: BrowserTab, line: Str) -> List<Int> {
  (at_0, at_100) = (height_of_rule(tab, 1), height_of_rule(tab, 5))
  points = tab.attribute(css(".chart .{line} polyline"), "points") else panic("it's a line")
  points.split(' ').list().map(point => {
    y = point.cut(',').1?.to_float() else panic("it's a point")
    ((y - at_0) / (at_100 - at_0) * 100.0).round().to_int() else panic("it's a percent")
  })
}

fn height_of_rule(tab: BrowserTab, number: Int) -> F64 {
  tab.attribute(css(".chart line:nth-of-type({number})"), "y1")?.to_float()
    else panic("it's a rule")
}

// Goes back to a sapling, or asks which try to keep.
pub fn go_back_to(tab: BrowserTab, number: Int) {
  tab.press("n")
  tab.click("Go back to sapling {number}")
}

pub fn is_paused_with_nothing_open(tab: BrowserTab) -> Bool {
  tab.is_visible("Play") and tab.count(css("dialog, .story")) == 0
}

// All that the page says, with the notebook open.
pub fn readout(tab: BrowserTab) -> List<Text> {
  tab.press("n")
  told = tab.texts(css(".progress, .basket, .notebook"))
  lines = ["current", "earlier"]
    .filter(line => tab.count(css(".chart .{line}")) > 0)
    .map(line => charted(tab, line).map(percent => "{percent}").join(" "))
  tab.press("escape")
  told + lines
}

// What the card says of each of the next few bats.
pub fn bat_cards(tab: BrowserTab) -> List<Text> {
  cards = List.filled_by(4, _ => {
    tab.press("b")
    tab.texts(css(".story")).join("")
  })

  tab.press("escape")
  cards
}
