// Tests of what a tree's card and a bat's say, and of what's lit on the land for them.
import test_tabs { BrowserTab, css, wait }
import ../picking
import ../picture/scene { Outlook }
import ../rules/bat { Bat }
import ../rules/land { Spot }
import ../rules/tries { Try }
import ../rules/woods
import ./helpers/looking { brightness, color_over, is_mostly, skip }
import ./helpers/opening { open_undrawn, open_world }
import ./helpers/pasture { her_fig, her_mango, middle_of_first_leg, open_field, twin_after }
import ./helpers/pointing { tap_over }
import ./helpers/reading { cards, left_in_basket }

with test_tabs

test "a tapped tree tells where it came from, and stays bright with its family" {
  set_time_limit(12m)
  (tab, twin) = (open_world(), twin_after(0))
  tab.click("Pause")
  mango = twin.woods.tree_at(her_mango) else panic("she planted it")
  children = twin.woods.trees.filter(tree => tree.origin is :wild(_, seed) and seed.parent == mango)
  child = children.first_where(
    tree => picking.subject_at(twin, tree.at.point(), Outlook {}, true) is some(:tree(_))
  ) else panic("bats don't hide them all")
  tap_over(tab, child.at)
  expect cards(tab) == ["A wild mango"] and not tab.has_text(css(".story"), "mows")

  tab.click("its parent")
  wait(250ms)
  expect tab.texts(css(".story p")) == [
    "She planted it in early spring of year 1.",
    "She mows around it, so no seed takes root within 60 m.",
    "It has {twin.woods.ripe[mango]} ripe fruits, and {children.size} descendants.",
  ]
  expect is_mostly(tab, her_mango, color => color.r > 110)
  expect is_mostly(tab, her_fig, color => color.r < 110)

  tap_over(tab, open_field)
  expect cards(tab).is_empty()
  expect left_in_basket(tab) == "4 saplings left."
}

test "a seedling's card names the bat that brought it, and leads to its parent" {
  set_time_limit(12m)
  tab = open_undrawn(1280, 800)
  tab.click("Pause")
  tap_over(tab, Spot { x: 1273, y: 333 })
  expect cards(tab) == ["A wild fig"]
  expect tab.texts(css(".story p")) == [
    "Bat 47 ate from its parent and dropped the seed here in late spring of year 1.",
    "It's too young to bear.",
  ]

  tab.click("its parent")
  expect cards(tab) == ["Her fig"]
}

test "an old tree's card says that it was there first" {
  set_time_limit(12m)
  tab = open_undrawn(1280, 800)
  tab.click("Pause")
  tap_over(tab, Spot { x: 100, y: 780 })
  expect cards(tab) == ["An old guava"]
  expect tab.is_visible("It stood here before the pasture was cleared.")
}

test "a bat's card follows it through its first night" {
  set_time_limit(12m)
  tab = open_undrawn(1280, 800)
  tab.press("n")
  tab.click("Back to the start")
  tab.press("b")
  expect cards(tab) == ["Bat 1, of the west cave"]
  expect tab.texts(css("[aria-label='Its round'] li")) == ["1 fig", "2 palm", "3 fig"]
  doings = css(".tonight, .lesson")
  expect tab.texts(doings) == ["It's asleep."]

  tab.click("1×")
  wait(2s)
  expect tab.texts(doings) == ["Tonight it keeps to that round."]
  wait(11s)
  expect tab.texts(doings) == ["It's asleep.", "Its last flight gave 0.4 fruits a km."]
}

test "a followed bat shows its round, on its card and on the land" {
  set_time_limit(12m)
  (tab, twin) = (open_world(), twin_after(0))
  flier = twin.bats.first_where(other => other.memory.trial is not none)
    else panic("some bat is trying a change")
  tab.click("Pause")
  tab.click("Follow a bat")
  wait(250ms)
  expect cards(tab) == ["Bat {flier.id + 1}, of the west cave"]
  expect tab.texts(css("[aria-label='Its round'] li")) == List.filled_by(
    flier.memory.kept.size,
    place => "{place + 1} {twin.woods.trees[flier.memory.kept[place]].fruit.name}",
  )
  expect tab.texts(css(".legend"))
    == ["White lines are its round. Gold ones are new tonight, and faint ones are left out."]
  expect tab.has_text(css(".tonight"), "Tonight it tries")
  expect brightness(tab, middle_of_first_leg(twin, flier.memory.tonight())) > 130
  expect brightness(tab, open_field.point()) < 60

  tab.press("escape")
  expect cards(tab).is_empty()
}

// It waits a while, for some bat that's trying a change to have eaten two kinds of fruit.
test "a bat's card lists the seeds inside it, oldest first" {
  set_time_limit(12m)
  (tab, twin) = (open_undrawn(800, 500), twin_after(4))
  wait(1s)
  tab.click("Pause")
  var has_seen_an_order = false
  for flier in twin.bats.filter(other => other.memory.trial is not none) {
    tab.click("Follow a bat")
    kinds = twin.woods.guts[flier.id].seeds.map(seed => "{seed.fruit.name}")
    expect cards(tab) == ["Bat {flier.id + 1}, of the {flier.home.name} cave"]
    expect tab.texts(css("[aria-label='Seeds inside, oldest first'] li")) == kinds
    if kinds != kinds.reversed() { has_seen_an_order = true }
  }

  expect has_seen_an_order
}

// Tuning the world may call for another bat and frame here.
test "a mango seed that falls in her fig's glade is shown falling, and is gone from the bat's card" {
  set_time_limit(12m)
  tab = open_undrawn(800, 500)
  skip(tab, 26750ms)
  var twin = Try.opening(1)
  for _ in 0..110 * 15 { _ = twin.play() }
  seed = twin.now.pasture.droppings.last_where(
    dropping => dropping.fruit == :mango and dropping.at.is_within(30, her_fig)
  ) else panic("bat 39 has just dropped it")
  expect twin.tick() - seed.tick < 15 and not seed.took_root

  seeds_inside = css("[aria-label='Seeds inside, oldest first'] li")
  unlit = color_over(tab, seed.at)
  tab.set_gpu_drawing(false)
  follow(tab, 39)
  expect tab.texts(seeds_inside) == ["mango", "fig"]

  tab.press("escape")
  skip(tab, 250ms)
  lit = color_over(tab, seed.at)
  expect lit.r > lit.g > lit.b > 180 and lit.g > unlit.g + 40
  follow(tab, 39)
  expect tab.texts(seeds_inside) == ["fig"]
  expect tab.texts(css(".progress dd"))[0] == "{twin.now.pasture.woods.trees.count(woods.is_wild)}"
}

fn follow(tab: BrowserTab, number: Int) {
  for _ in 0..number {
    tab.press("b")
    if tab.has_text(css(".story h2"), "Bat {number},") { return }
  }

  panic("it's trying a change, so it has a turn")
}
