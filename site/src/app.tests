import shading { direction }
import test_tabs { BrowserTab, becomes_true, css, open_blank_tab, open_tab, wait }
import ./page_tests/helpers/looking {
  brightness, color_over, is_gold, is_mostly, is_violet, moonlit_side, skip,
}
import ./page_tests/helpers/opening { open_undrawn, open_world }
import ./page_tests/helpers/pasture {
  her_fig, her_mango, middle_of_first_leg, midstream, open_field, twin_after,
}
import ./page_tests/helpers/pointing { middle_of, point_over, tap_over }
import ./page_tests/helpers/reading { advice, cards, left_in_basket, no_gpu, tapping_advice }
import ./page_tests/helpers/working { aim_at_her_mango, start_over }
import ./picking
import ./picture/crowns { Crown }
import ./picture/restorer { Restorer }
import ./picture/scene { Outlook }
import ./rules/changes
import ./rules/land { Spot }
import ./rules/survey { Survey }
import ./rules/tries { Try }
import ./rules/woods { Tree }

with test_tabs

test "a blue stream runs through the pasture" {
  set_time_limit(12m)
  tab = open_world()
  (water, grass) = (color_over(tab, midstream), color_over(tab, open_field))
  expect water.b > water.r + 20 and water.b > grass.b + 20
}

test "a browser without WebGPU is told so" { expect open_tab("/").is_visible(no_gpu) }

test "her trees have the colors of their fruit, and the old forest is green" {
  set_time_limit(12m)
  tab = open_world()
  expect is_mostly(tab, her_mango, is_gold)
  expect is_mostly(tab, her_fig, is_violet)
  expect is_mostly(tab, Spot { x: 100, y: 780 }, color => color.g > max(color.r, color.b) + 8)
}

test "each bat is drawn where it is, with its seeds behind it" {
  set_time_limit(12m)
  (tab, twin) = (open_world(), twin_after(0))
  fliers = twin.bats.filter(flier => flier.is_airborne())
  expect fliers.size > 20
  for flier in fliers {
    fur = color_over(tab, Spot.under(flier.flight.at))
    expect fur.r > fur.b and fur.r > 110
  }

  carriers = fliers.filter(flier => twin.woods.guts[flier.id].seeds.size >= 2)
  expect carriers.size > 0
  for flier in carriers {
    expect brightness(tab, flier.flight.at - direction(flier.flight.heading) * 15) > 200
  }
}

test "a tap plants the chosen kind under the pointer, but not in the stream" {
  set_time_limit(12m)
  tab = open_world()
  tap_over(tab, midstream)
  expect tab.is_visible("She can only plant in the open pasture.")
  expect left_in_basket(tab) == "4 saplings left."
  expect not is_mostly(tab, open_field, is_gold)

  tab.click("Mango")
  point_over(tab, open_field)
  wait(250ms)
  expect is_gold(color_over(tab, Spot { x: open_field.x + 26, y: open_field.y }))

  tap_over(tab, open_field)
  wait(250ms)
  expect is_mostly(tab, open_field, is_gold)
  expect left_in_basket(tab) == "3 saplings left."
  expect not tab.is_checked("Leave it to her")
}

test "a right click plants nothing" {
  set_time_limit(12m)
  tab = open_world()
  point_over(tab, open_field)
  tab.right_click(css("canvas"))
  expect left_in_basket(tab) == "4 saplings left."

  tap_over(tab, open_field)
  expect left_in_basket(tab) == "3 saplings left."
}

test "the mark for a sapling stays under the pointer when a key moves the view" {
  set_time_limit(12m)
  tab = open_world()
  point_over(tab, open_field)
  tab.press("+")
  wait(250ms)
  expect brightness(tab, open_field.point()) > 200
}

test "the mark for a sapling shows just where a tap would plant one" {
  set_time_limit(48m)
  tab = open_world()
  tab.press("p")
  for (at, has_card, plants) in [
    (midstream, false, false),
    (open_field, true, false),
    (Spot { x: her_mango.x, y: her_mango.y - 26 }, false, false),
    (open_field, false, true),
  ] {
    tab.press(if has_card { "b" } else { "escape" })
    wait(250ms)
    unmarked = color_over(tab, at)
    point_over(tab, at)
    wait(250ms)
    expect (color_over(tab, at) != unmarked) == plants

    tap_over(tab, at)
    expect left_in_basket(tab) == "{if plants { 3 } else { 4 }} saplings left."
  }
}

// This is 300 meters from her mango.
const on_the_line: Spot = Spot { x: her_mango.x + 180, y: her_mango.y - 240 }

test "a gold line marks how far bats can smell, until the basket is empty" {
  set_time_limit(12m)
  tab = open_world()
  with_line = color_over(tab, on_the_line).r
  for k in 0..4 { tap_over(tab, Spot { x: 1000, y: i16(250 + k * 100) }) }

  wait(250ms)
  expect advice(tab) == "The nursery sends another sapling in spring."
  expect color_over(tab, on_the_line).r < with_line - 20
}

// How much redder the scent line's place is than the grass a little outside it.
fn glow_of_scent_line(tab: BrowserTab) -> Int {
  skip(tab, 250ms)
  tab.set_gpu_drawing(false)
  outside = Spot { x: on_the_line.x + 4, y: on_the_line.y - 5 }
  color_over(tab, on_the_line).r - color_over(tab, outside).r
}

test "any card puts away the scent line, and the advice on tapping and smelling, until it closes" {
  set_time_limit(20m)
  tab = open_undrawn(1280, 800)
  tab.click("Pause")
  for is_of_a_bat in [true, false] {
    if is_of_a_bat {
      tab.click("Follow a bat")
    } else {
      aim_at_her_mango(tab)
      tab.press("t")
    }

    expect tab.has_text(css(".story h2"), if is_of_a_bat { "Bat " } else { "Her mango" })
    expect advice(tab) == "4 saplings left."
    expect glow_of_scent_line(tab) < 4

    tab.click("Close")
    expect advice(tab) == "4 saplings left. {tapping_advice}"
    expect glow_of_scent_line(tab) > 20
  }
}

// How many of eight places on each of the three rings about her fig are redder than just outside
// it, one second after the page has opened.
fn glow_of_scent_rings(tab: BrowserTab) -> List<Int> {
  skip(tab, 250ms)
  tab.set_gpu_drawing(false)
  List.filled_by(3, ring => {
    meters = (0.5 - F32(ring) * 0.16).sqrt() * changes.scent_range
    [0, 1, 2, 3, 4, 5, 6, 7].count(eighth => {
      way = direction(F32(eighth) * 0.785)
      color_over(tab, Spot.under(her_fig.point() + way * meters)).r
        > color_over(tab, Spot.under(her_fig.point() + way * (meters + 6))).r + 20
    })
  })
}

test "any card puts away a new sapling's rings of scent, until it closes" {
  set_time_limit(20m)
  tab = open_undrawn(1280, 800)
  wait(500ms)
  tab.click("Pause")
  expect glow_of_scent_rings(tab).all(places => places >= 6)
  for is_of_a_bat in [true, false] {
    if is_of_a_bat {
      tab.click("Follow a bat")
    } else {
      aim_at_her_mango(tab)
      tab.press("t")
    }

    expect tab.has_text(css(".story h2"), if is_of_a_bat { "Bat " } else { "Her mango" })
    expect glow_of_scent_rings(tab) == [0, 0, 0]
    tab.click("Close")
    expect glow_of_scent_rings(tab).all(places => places >= 6)
  }
}

test "morning comes, unless the world is paused" {
  set_time_limit(12m)
  tab = open_world()
  by_night = color_over(tab, open_field)
  tab.click("Pause")
  skip(tab, 10s)
  expect color_over(tab, open_field) == by_night

  tab.press("p")
  skip(tab, 10s)
  expect color_over(tab, open_field).r > by_night.r + 60
}

test "the view zooms, pans without planting, and turns to fit a phone" {
  set_time_limit(12m)
  tab = open_world()
  tab.press("p")
  tab.press("+")
  tab.press("+")
  wait(250ms)
  expect not is_mostly(tab, her_mango, is_gold)

  before_drag = color_over(tab, midstream)
  point_over(tab, open_field)
  tab.pointer_down()
  point_over(tab, her_fig)
  tab.pointer_up()
  wait(250ms)
  expect color_over(tab, midstream) != before_drag
  expect left_in_basket(tab) == "4 saplings left."

  tab.press("0")
  tab.resize(500, 800)
  wait(250ms)
  expect is_mostly(tab, her_fig, is_violet)
}

test "the world outlasts a lost GPU, and starting over clears it" {
  set_time_limit(12m)
  tab = open_world()
  tab.click("Pause")
  tap_over(tab, open_field)
  tab.lose_gpu(missing_for: 1s)
  wait(3s)
  expect is_mostly(tab, open_field, is_violet)
  expect is_gold(color_over(tab, Spot { x: open_field.x, y: open_field.y + 41 }))

  // The open card is of a tree that the new world won't have.
  tap_over(tab, open_field)
  expect cards(tab) == ["Her fig"]
  start_over(tab)
  wait(250ms)
  expect not is_mostly(tab, open_field, is_violet)
  expect left_in_basket(tab) == "6 saplings left."
  expect not tab.is_checked("Leave it to her")
  expect cards(tab).is_empty()
}

test "someone with only a keyboard can read a tree's card, and plant" {
  set_time_limit(12m)
  tab = open_undrawn(1280, 800)
  aim_at_her_mango(tab)
  tab.press("t")
  expect cards(tab) == ["Her mango"]

  tab.press_in("Guava", "enter")
  for _ in 0..5 { tab.press("shift+right") }
  tab.press("shift+down")
  tab.press("t")
  expect left_in_basket(tab) == "3 saplings left."
  tab.press("t")
  expect cards(tab) == ["Her guava"]
}

test "the zoom keys still work after a button has been used" {
  set_time_limit(12m)
  tab = open_world()
  tab.click("Pause")
  for _ in 0..2 { tab.press("+") }
  wait(250ms)
  expect not is_mostly(tab, her_mango, is_gold)
}

test "keys aim, tap and zoom, whichever control has the focus" {
  set_time_limit(12m)
  tab = open_undrawn(1280, 800)
  aim_at_her_mango(tab)
  for _ in 0..tab.count(css("button, input")) {
    for key in ["tab", "shift+down", "t"] { tab.press(key) }
    expect cards(tab) == ["Her mango"]

    // The zoom takes the tree from under the cross, so this tap is on grass, and closes the card.
    for key in ["+", "t"] { tab.press(key) }
    expect cards(tab).is_empty()
    for key in ["0", "shift+up"] { tab.press(key) }
  }
}

test "the key that taps plants nothing until the cross shows, and then plants under it" {
  set_time_limit(12m)
  tab = open_world()
  for key in ["p", "t"] { tab.press(key) }
  expect left_in_basket(tab) == "4 saplings left."

  for key in ["shift+right", "shift+right", "shift+up", "t"] { tab.press(key) }
  (x, y) = middle_of(tab, css(".cross"))
  tab.point_at(css("canvas"), x, y)
  expect tab.count(css(".cross")) == 0
  tab.pointer_down()
  tab.pointer_up()
  expect cards(tab) == ["Her fig"]
}

test "holding the key that taps is only one tap" {
  set_time_limit(12m)
  tab = open_undrawn(1280, 800)
  for key in ["shift+right", "b"] { tab.press(key) }
  tab.key_down("t")
  tab.key_repeat("t")
  expect cards(tab).is_empty()
  expect left_in_basket(tab) == "4 saplings left."
}

test "on a phone that's held sideways, a bat's card leaves most of the land in sight" {
  set_time_limit(2m)
  tab = open_tab("/")
  tab.resize(667, 375)
  tab.press("b")
  expect tab.bounding_box(css(".story")).width < 667.0 / 2.0
}

test "the panels fit the window and keep clear of each other, with a card or without" {
  set_time_limit(4m)
  tab = open_tab("/")
  for (short, long) in [(320, 568), (360, 640), (375, 667), (390, 844), (768, 1024)] {
    for (width, height) in [(short, long), (long, short)] {
      tab.resize(width, height)
      for key in ["escape", "b"] {
        tab.press(key)
        expect not tab.overflows_horizontally(css(".panel"))
        panels = tab.bounding_boxes(css(".panel"))
        for place, panel in panels {
          expect panel.x >= 0.0 and panel.x + panel.width <= F64(width)
          expect panel.y >= 0.0 and panel.y + panel.height <= F64(height)
          expect not panels[..place].any(other => other.overlaps(panel))
        }
      }
    }
  }
}

test "the help starts at its top, however short the window" {
  set_time_limit(2m)
  tab = open_tab("/")
  for height in [320, 640, 1000] {
    tab.resize(600, height)
    tab.press("?")
    expect tab.bounding_box(css(".help h2")).y > tab.bounding_box(css(".help")).y
    tab.press("escape")
  }
}

test "the help opens by its key, and closes" {
  tab = open_tab("/")
  tab.press("?")
  expect tab.has_text(css("dialog"), "nine saplings")
  expect tab.has_text(
    css("dialog"),
    "a glade around each of her trees, so no seed takes root within 60 m of",
  )
  expect tab.has_text(css("dialog"), "earlier try") and tab.is_visible("Open the notebook")
  tab.click("Back to the bats")
  expect tab.count(css("dialog")) == 0
}

test "someone who has asked for less motion finds the world paused" {
  tab = open_blank_tab()
  tab.set_reduced_motion(true)
  tab.visit("/")
  expect tab.is_visible("Play")
}

test "a year passes in seven seconds at the fastest pace, and the figures follow" {
  set_time_limit(12m)
  tab = open_world()
  expect tab.texts(css(".date")) == ["Late summer of year 1"]
  tab.click("Leave it to her")
  tab.click("16×")
  skip(tab, 7s)
  expect tab.texts(css(".date")) == ["Late summer of year 2"]

  twin = twin_after(28 * 16)
  (wild, found) = (twin.woods.trees.count(tree => tree.origin is :wild(_, _)), Survey(twin))
  expect tab.texts(css(".progress dd")) == [
    "{wild}",
    "{found.shaded_percent}%",
    "{found.gap} m",
    "{found.crossing} of {twin.bats.size}",
  ]
}

test "someone who only watches sees her plant, and is told when the forests meet" {
  set_time_limit(12m)
  tab = open_world()
  tab.set_gpu_drawing(false)
  tab.click("16×")
  expect becomes_true(3s, () => tab.is_visible("The restorer has planted a palm."))
  expect becomes_true(35s, () => tab.texts(css(".progress dd"))[2] == "none")
  expect tab.has_text(css(".toasts"), "The two forests have met.")
}

test "the caves, the hut, the restorer and her lamps are drawn" {
  set_time_limit(12m)
  tab = open_world()
  expect brightness(tab, land.roost(:east).point()) < 30
  roof = color_over(tab, Spot { x: land.hut.x, y: land.hut.y - 8 })
  expect roof.r > roof.b + 20
  expect is_gold(color_over(tab, Spot { x: her_fig.x, y: her_fig.y + 41 }))

  var walker = Restorer {}
  walker.walk(twin_after(0).woods.trees, 3.5)
  expect not is_gold(color_over(tab, Spot.under(walker.at)))
  skip(tab, 3s)
  hat = color_over(tab, Spot.under(walker.at))
  expect is_gold(hat) and hat.r > 190
}

test "a tapped tree tells where it came from, and stays bright with its family" {
  set_time_limit(12m)
  (tab, twin) = (open_world(), twin_after(0))
  tab.click("Pause")
  mango = twin.woods.tree_at(her_mango) else panic("she planted it")
  children = twin.woods.trees.filter(tree => tree.origin is :wild(_, seed) and seed.parent == mango)
  child = children.first_where(
    tree => picking.subject_at(twin, tree.at.point(), Outlook {}, true) is some(:tree(_))
  ) else panic("bats don't hide them all")
  tap_over(tab, child.at)
  expect cards(tab) == ["A wild mango"] and not tab.has_text(css(".story"), "mows")

  tab.click("its parent")
  wait(250ms)
  expect tab.texts(css(".story p")) == [
    "She planted it in early spring of year 1.",
    "She mows around it, so no seed takes root within 60 m.",
    "It has {twin.woods.ripe[mango]} ripe fruits, and {children.size} descendants.",
  ]
  expect is_mostly(tab, her_mango, color => color.r > 110)
  expect is_mostly(tab, her_fig, color => color.r < 110)

  tap_over(tab, open_field)
  expect cards(tab).is_empty()
  expect left_in_basket(tab) == "4 saplings left."
}

test "a followed bat shows its round, on its card and on the land" {
  set_time_limit(12m)
  (tab, twin) = (open_world(), twin_after(0))
  flier = twin.bats.first_where(other => other.memory.trial is not none)
    else panic("some bat is trying a change")
  tab.click("Pause")
  tab.click("Follow a bat")
  wait(250ms)
  expect cards(tab) == ["Bat {flier.id + 1}, of the west cave"]
  expect tab.texts(css("[aria-label='Its round'] li")) == List.filled_by(
    flier.memory.kept.size,
    place => "{place + 1} {twin.woods.trees[flier.memory.kept[place]].fruit.name}",
  )
  expect tab.texts(css(".legend"))
    == ["White lines are its round. Gold ones are new tonight, and faint ones are left out."]
  expect tab.has_text(css(".tonight"), "Tonight it tries")
  expect brightness(tab, middle_of_first_leg(twin, flier.memory.tonight())) > 130
  expect brightness(tab, open_field.point()) < 60

  tab.press("escape")
  expect cards(tab).is_empty()
}

// It waits a while, for some bat that's trying a change to have eaten two kinds of fruit.
test "a bat's card lists the seeds inside it, oldest first" {
  set_time_limit(12m)
  (tab, twin) = (open_undrawn(800, 500), twin_after(4))
  wait(1s)
  tab.click("Pause")
  var has_seen_an_order = false
  for flier in twin.bats.filter(other => other.memory.trial is not none) {
    tab.click("Follow a bat")
    kinds = twin.woods.guts[flier.id].seeds.map(seed => "{seed.fruit.name}")
    expect cards(tab) == ["Bat {flier.id + 1}, of the {flier.home.name} cave"]
    expect tab.texts(css("[aria-label='Seeds inside, oldest first'] li")) == kinds
    if kinds != kinds.reversed() { has_seen_an_order = true }
  }

  expect has_seen_an_order
}

// Tuning the world may call for another bat and frame here.
test "a mango seed that falls in her fig's glade is shown falling, and is gone from the bat's card" {
  set_time_limit(12m)
  tab = open_undrawn(800, 500)
  skip(tab, 26750ms)
  var twin = Try.opening(1)
  for _ in 0..110 * 15 { _ = twin.play() }
  seed = twin.now.pasture.droppings.last_where(
    dropping => dropping.fruit == :mango and dropping.at.is_within(30, her_fig)
  ) else panic("bat 39 has just dropped it")
  expect twin.tick() - seed.tick < 15 and not seed.took_root

  seeds_inside = css("[aria-label='Seeds inside, oldest first'] li")
  unlit = color_over(tab, seed.at)
  tab.set_gpu_drawing(false)
  follow(tab, 39)
  expect tab.texts(seeds_inside) == ["mango", "fig"]

  tab.press("escape")
  skip(tab, 250ms)
  lit = color_over(tab, seed.at)
  expect lit.r > lit.g > lit.b > 180 and lit.g > unlit.g + 40
  follow(tab, 39)
  expect tab.texts(seeds_inside) == ["fig"]
  expect tab.texts(css(".progress dd"))[0] == "{twin.now.pasture.woods.trees.count(woods.is_wild)}"
}

fn follow(tab: BrowserTab, number: Int) {
  for _ in 0..number {
    tab.press("b")
    if tab.has_text(css(".story h2"), "Bat {number},") { return }
  }

  panic("it's trying a change, so it has a turn")
}

test "every round can be shown at once, and a paused bat can be tapped" {
  set_time_limit(12m)
  (tab, twin) = (open_world(), twin_after(0))
  tab.click("Pause")
  on_a_round = Spot.under(middle_of_first_leg(twin, twin.bats[0].memory.kept))
  unmarked = color_over(tab, on_a_round)
  tab.click("Rounds")
  wait(250ms)
  expect color_over(tab, on_a_round).r > unmarked.r + 20

  flier = twin.bats.first_where(other => other.is_airborne()) else panic("it's night")
  tap_over(tab, Spot.under(flier.flight.at))
  expect cards(tab) == ["Bat {flier.id + 1}, of the west cave"]
}

test "ripe fruit, falling seeds and the bats' trails all shine" {
  set_time_limit(12m)
  (tab, twin) = (open_world(), twin_after(0))
  tab.click("Pause")
  falling = twin.droppings.filter(seed => twin.tick - seed.tick < 30 and land.has_soil(seed.at))
  expect falling.size > 0
  expect falling.all(seed => brightness(tab, seed.at.point()) > 150)

  // The last frame was drawn 15 ticks on from the twin, so the twin's bats are on their own trails.
  tab.click("Play")
  wait(250ms)
  tab.click("Pause")
  on_trails = twin.bats.filter(
    flier => flier.is_airborne()
      and land.is_pasture(Spot.under(flier.flight.at))
      and twin.woods.guts[flier.id].seeds.size >= 2
  )
  expect on_trails.size > 0
  expect on_trails.all(flier => brightness(tab, flier.flight.at) > 105)

  tap_over(tab, open_field)
  wait(250ms)
  later = twin_after(1)
  crown = Crown(
    later.woods.trees.size,
    Tree { at: open_field, fruit: :fig, origin: :planted, born: 3 },
    later.tick,
  )
  for number in 0..8 { expect brightness(tab, crown.place_of_fruit(number)) > 180 }
}

test "years later, wild trees of each fruit's color stand on what was grass" {
  set_time_limit(12m)
  tab = open_world()
  tab.click("Leave it to her")
  tab.click("16×")
  skip(tab, 14s)
  twin = twin_after(56 * 16)
  grown = twin.woods.trees.filter(
    tree => woods.is_wild(tree) and land.is_pasture(tree.at) and tree.born < 12
  )
  (mangoes, figs) =
    (grown.filter(tree => tree.fruit == :mango), grown.filter(tree => tree.fruit == :fig))

  // A few are hidden under a taller neighbor, or a bat.
  expect mangoes.count(tree => is_gold(color_over(tab, moonlit_side(tree.at)))) * 4
    >= mangoes.size * 3
    > 9
  expect figs.count(tree => is_violet(color_over(tab, moonlit_side(tree.at)))) * 4
    >= figs.size * 3
    > 9
}
