import shading { Vec2, direction }
import test_tabs { BrowserTab, TestColor, becomes_true, css, open_blank_tab, open_tab, wait }
import ./picture/restorer { Restorer }
import ./rules/land { Spot }
import ./rules/survey { Survey }
import ./rules/world { World }

with test_tabs

// The window is 800 by 500, so a pixel is two meters.
fn open_world() -> BrowserTab {
  tab = open_blank_tab()
  tab.add_gpu()
  tab.resize(800, 500)
  tab.visit("/")
  tab.set_frame_rate(4)
  wait(500ms)
  tab
}

fn color_over(tab: BrowserTab, spot: Spot) -> TestColor {
  tab.color_at(css("canvas"), F64(spot.x) / 2.0, F64(spot.y) / 2.0)
}

const midstream: Spot = Spot { x: 750, y: 500 }
const open_field: Spot = Spot { x: 620, y: 400 }

test "a blue stream runs through the pasture" {
  set_time_limit(3m)
  tab = open_world()
  (water, grass) = (color_over(tab, midstream), color_over(tab, open_field))
  expect water.b > water.r + 20 and water.b > grass.b + 20
}

test "a browser without WebGPU is told so" {
  expect open_tab("/").is_visible("This page needs a browser with WebGPU.")
}

const her_mango: Spot = Spot { x: 450, y: 470 }
const her_fig: Spot = Spot { x: 1160, y: 560 }

// Whether most of five places on the moonlit side of a crown have such a color, since a bat may be
// over any one.
fn is_mostly(tab: BrowserTab, spot: Spot, is_right: fn(TestColor) -> Bool) -> Bool {
  offsets: [(i16, i16); 5] = [(-4, -4), (-16, 0), (0, -16), (-12, -12), (-8, -2)]
  offsets.count(((x, y)) => is_right(color_over(tab, Spot { x: spot.x + x, y: spot.y + y }))) >= 3
}

fn is_gold(color: TestColor) -> Bool { color.r > color.g > color.b + 25 }

fn is_violet(color: TestColor) -> Bool { color.b > color.r > color.g + 5 }

test "her trees have the colors of their fruit, and the old forest is green" {
  set_time_limit(3m)
  tab = open_world()
  expect is_mostly(tab, her_mango, is_gold)
  expect is_mostly(tab, her_fig, is_violet)
  expect is_mostly(tab, Spot { x: 100, y: 780 }, color => color.g > max(color.r, color.b) + 8)
}

// The same world as the page's, to say where things should be. Each frame is 15 ticks, and
// open_world lets two go by.
fn twin_after(frames: Int) -> World {
  var twin = World.opening(1)
  for _ in 0..(2 + frames) * 15 { twin.step() }
  twin
}

fn brightness(tab: BrowserTab, point: Vec2) -> Int {
  color = color_over(tab, Spot.under(point))
  max(color.r, max(color.g, color.b))
}

test "each bat is drawn where it is, with its seeds behind it" {
  set_time_limit(3m)
  (tab, twin) = (open_world(), twin_after(0))
  fliers = twin.bats.filter(flier => flier.is_airborne())
  expect fliers.size > 20
  for flier in fliers {
    fur = color_over(tab, Spot.under(flier.flight.at))
    expect fur.r > fur.b and fur.r > 110
  }

  carriers = fliers.filter(flier => twin.woods.guts[flier.id].seeds.size >= 2)
  expect carriers.size > 0
  for flier in carriers {
    expect brightness(tab, flier.flight.at - direction(flier.flight.heading) * 15) > 200
  }
}

fn point_over(tab: BrowserTab, spot: Spot) {
  tab.point_at(css("canvas"), F64(spot.x) / 2.0, F64(spot.y) / 2.0)
}

fn tap_over(tab: BrowserTab, spot: Spot) {
  point_over(tab, spot)
  tab.pointer_down()
  tab.pointer_up()
}

test "a tap plants the chosen kind under the pointer, but not in the stream" {
  set_time_limit(3m)
  tab = open_world()
  tap_over(tab, midstream)
  expect tab.is_visible("She can only plant in the open pasture.")
  expect tab.texts(css(".advice strong")) == ["4 saplings left."]
  expect not is_mostly(tab, open_field, is_gold)

  tab.click("Mango")
  point_over(tab, open_field)
  wait(250ms)
  expect is_gold(color_over(tab, Spot { x: open_field.x + 26, y: open_field.y }))

  tap_over(tab, open_field)
  wait(250ms)
  expect is_mostly(tab, open_field, is_gold)
  expect tab.texts(css(".advice strong")) == ["3 saplings left."]
  expect not tab.is_checked("Leave it to her")
}

test "a gold line marks how far bats can smell, until the basket is empty" {
  set_time_limit(3m)
  tab = open_world()
  on_the_line = Spot { x: her_mango.x + 180, y: her_mango.y - 240 }
  with_line = color_over(tab, on_the_line).r
  for k in 0..4 { tap_over(tab, Spot { x: 1000, y: i16(250 + k * 100) }) }

  wait(250ms)
  expect tab.texts(css(".advice")) == ["The nursery sends another sapling in spring."]
  expect color_over(tab, on_the_line).r < with_line - 20
}

// Lets time pass without drawing, which is far quicker, and then draws one frame.
fn skip(tab: BrowserTab, time: Duration) {
  tab.set_gpu_drawing(false)
  wait(time - 250ms)
  tab.set_gpu_drawing(true)
  wait(250ms)
}

test "morning comes, unless the world is paused" {
  set_time_limit(3m)
  tab = open_world()
  by_night = color_over(tab, open_field)
  tab.click("Pause")
  skip(tab, 10s)
  expect color_over(tab, open_field) == by_night

  tab.press("p")
  skip(tab, 10s)
  expect color_over(tab, open_field).r > by_night.r + 60
}

test "the view zooms, pans without planting, and turns to fit a phone" {
  set_time_limit(3m)
  tab = open_world()
  tab.press("p")
  tab.press("+")
  tab.press("+")
  wait(250ms)
  expect not is_mostly(tab, her_mango, is_gold)

  before_drag = color_over(tab, midstream)
  point_over(tab, open_field)
  tab.pointer_down()
  point_over(tab, her_fig)
  tab.pointer_up()
  wait(250ms)
  expect color_over(tab, midstream) != before_drag
  expect tab.texts(css(".advice strong")) == ["4 saplings left."]

  tab.press("0")
  tab.resize(500, 800)
  wait(250ms)
  expect is_mostly(tab, Spot { x: her_fig.y, y: her_fig.x }, is_violet)
}

test "the world outlasts a lost GPU, and starting over clears it" {
  set_time_limit(3m)
  tab = open_world()
  tap_over(tab, open_field)
  tab.click("Pause")
  tab.lose_gpu(missing_for: 1s)
  wait(3s)
  expect is_mostly(tab, open_field, is_violet)

  tab.click("Start over")
  tab.click("New pasture")
  wait(250ms)
  expect not is_mostly(tab, open_field, is_violet)
  expect tab.texts(css(".advice strong")) == ["6 saplings left."]
}

test "the help opens by its key, and closes" {
  tab = open_tab("/")
  tab.press("?")
  expect tab.has_text(css("dialog"), "nine saplings")
  tab.click("Back to the bats")
  expect tab.count(css("dialog")) == 0
}

test "someone who has asked for less motion finds the world paused" {
  tab = open_blank_tab()
  tab.set_reduced_motion(true)
  tab.visit("/")
  expect tab.is_visible("Play")
}

test "a year passes in seven seconds at the fastest pace, and the figures follow" {
  set_time_limit(3m)
  tab = open_world()
  expect tab.texts(css(".date")) == ["Late summer of year 1"]
  tab.click("Leave it to her")
  tab.click("16×")
  skip(tab, 7s)
  expect tab.texts(css(".date")) == ["Late summer of year 2"]

  twin = twin_after(28 * 16)
  (wild, found) = (twin.woods.trees.count(tree => tree.origin is :wild(_, _)), Survey(twin))
  expect tab.texts(css(".progress dd")) == [
    "{wild}",
    "{found.shaded_percent}%",
    "{found.gap} m",
    "{found.crossing} of {twin.bats.size}",
  ]
}

test "someone who only watches sees her plant, and is told when the forests meet" {
  set_time_limit(3m)
  tab = open_world()
  tab.set_gpu_drawing(false)
  tab.click("16×")
  expect becomes_true(3s, () => tab.is_visible("The restorer has planted a palm."))
  expect becomes_true(35s, () => tab.texts(css(".progress dd"))[2] == "none")
  expect tab.has_text(css(".toasts"), "The two forests have met.")
}

test "the caves, the hut, the restorer and her lamps are drawn" {
  set_time_limit(3m)
  tab = open_world()
  expect brightness(tab, land.roost(:east).point()) < 30
  roof = color_over(tab, Spot { x: land.hut.x, y: land.hut.y - 8 })
  expect roof.r > roof.b + 20
  expect is_gold(color_over(tab, Spot { x: her_fig.x, y: her_fig.y + 41 }))

  var walker = Restorer {}
  walker.walk(twin_after(0).woods.trees, 3.5)
  expect not is_gold(color_over(tab, Spot.under(walker.at)))
  skip(tab, 3s)
  hat = color_over(tab, Spot.under(walker.at))
  expect is_gold(hat) and hat.r > 190
}

test "a tapped tree tells where it came from, and stays bright with its family" {
  set_time_limit(3m)
  (tab, twin) = (open_world(), twin_after(0))
  tab.click("Pause")
  mango = twin.woods.tree_at(her_mango) else panic("she planted it")
  children = twin.woods.trees.filter(tree => tree.origin is :wild(_, seed) and seed.parent == mango)
  tap_over(tab, children[0].at)
  expect tab.texts(css(".story h2")) == ["A wild mango"]

  tab.click("its parent")
  wait(250ms)
  expect tab.texts(css(".story p")) == [
    "She planted it in early spring of year 1.",
    "It has {twin.woods.ripe[mango]} ripe fruits, and {children.size} descendants.",
  ]
  expect is_mostly(tab, her_mango, color => color.r > 110)
  expect is_mostly(tab, her_fig, color => color.r < 110)

  tap_over(tab, open_field)
  expect tab.count(css(".story")) == 0
  expect tab.texts(css(".advice strong")) == ["4 saplings left."]
}

fn middle_of_first_leg(twin: World, round: [Size]) -> Vec2 {
  twin.woods.trees[round[0]].at.point().mix(twin.woods.trees[round[1]].at.point(), 0.5)
}

test "a followed bat shows its round, on its card and on the land" {
  set_time_limit(3m)
  (tab, twin) = (open_world(), twin_after(0))
  flier = twin.bats.first_where(other => other.memory.trial is not none)
    else panic("some bat is trying a change")
  tab.click("Pause")
  tab.click("Follow a bat")
  wait(250ms)
  expect tab.texts(css(".story h2")) == ["Bat {flier.id + 1}, of the west cave"]
  expect tab.texts(css("[aria-label='Its round'] li"))
    == flier.memory.kept.map(stop => "{twin.woods.trees[stop].fruit.name}")
  expect tab.has_text(css(".tonight"), "Tonight it tries")
  expect brightness(tab, middle_of_first_leg(twin, flier.memory.tonight())) > 130
  expect brightness(tab, open_field.point()) < 60

  tab.press("escape")
  expect tab.count(css(".story")) == 0
}

test "every round can be shown at once, and a paused bat can be tapped" {
  set_time_limit(3m)
  (tab, twin) = (open_world(), twin_after(0))
  tab.click("Pause")
  on_a_round = Spot.under(middle_of_first_leg(twin, twin.bats[0].memory.kept))
  unmarked = color_over(tab, on_a_round)
  tab.click("Rounds")
  wait(250ms)
  expect color_over(tab, on_a_round).r > unmarked.r + 20

  flier = twin.bats.first_where(other => other.is_airborne()) else panic("it's night")
  tap_over(tab, Spot.under(flier.flight.at))
  expect tab.texts(css(".story h2")) == ["Bat {flier.id + 1}, of the west cave"]
}
