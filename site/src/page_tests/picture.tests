// Tests that the picture has everything where the world says that it is.
import shading { direction }
import test_tabs { wait }
import ../picture/crowns { Crown }
import ../picture/restorer { Restorer }
import ../rules/land { Spot }
import ../rules/woods { Tree }
import ./helpers/looking {
  brightness, color_over, is_gold, is_mostly, is_violet, moonlit_side, skip,
}
import ./helpers/opening { open_world }
import ./helpers/pasture {
  her_fig, her_mango, middle_of_first_leg, midstream, open_field, twin_after,
}
import ./helpers/pointing { tap_over }
import ./helpers/reading { cards }

with test_tabs

test "a blue stream runs through the pasture" {
  set_time_limit(12m)
  tab = open_world()
  (water, grass) = (color_over(tab, midstream), color_over(tab, open_field))
  expect water.b > water.r + 20 and water.b > grass.b + 20
}

test "her trees have the colors of their fruit, and the old forest is green" {
  set_time_limit(12m)
  tab = open_world()
  expect is_mostly(tab, her_mango, is_gold)
  expect is_mostly(tab, her_fig, is_violet)
  expect is_mostly(tab, Spot { x: 100, y: 780 }, color => color.g > max(color.r, color.b) + 8)
}

test "each bat is drawn where it is, with its seeds behind it" {
  set_time_limit(12m)
  (tab, twin) = (open_world(), twin_after(0))
  fliers = twin.bats.filter(flier => flier.is_airborne())
  expect fliers.size > 20
  for flier in fliers {
    fur = color_over(tab, Spot.under(flier.flight.at))
    expect fur.r > fur.b and fur.r > 110
  }

  carriers = fliers.filter(flier => twin.woods.guts[flier.id].seeds.size >= 2)
  expect carriers.size > 0
  for flier in carriers {
    expect brightness(tab, flier.flight.at - direction(flier.flight.heading) * 15) > 200
  }
}

test "the caves, the hut, the restorer and her lamps are drawn" {
  set_time_limit(12m)
  tab = open_world()
  expect brightness(tab, land.roost(:east).point()) < 30
  roof = color_over(tab, Spot { x: land.hut.x, y: land.hut.y - 8 })
  expect roof.r > roof.b + 20
  expect is_gold(color_over(tab, Spot { x: her_fig.x, y: her_fig.y + 41 }))

  var walker = Restorer {}
  walker.walk(twin_after(0).woods.trees, 3.5)
  expect not is_gold(color_over(tab, Spot.under(walker.at)))
  skip(tab, 3s)
  hat = color_over(tab, Spot.under(walker.at))
  expect is_gold(hat) and hat.r > 190
}

test "every round can be shown at once, and a paused bat can be tapped" {
  set_time_limit(12m)
  (tab, twin) = (open_world(), twin_after(0))
  tab.click("Pause")
  on_a_round = Spot.under(middle_of_first_leg(twin, twin.bats[0].memory.kept))
  unmarked = color_over(tab, on_a_round)
  tab.click("Rounds")
  wait(250ms)
  expect color_over(tab, on_a_round).r > unmarked.r + 20

  flier = twin.bats.first_where(other => other.is_airborne()) else panic("it's night")
  tap_over(tab, Spot.under(flier.flight.at))
  expect cards(tab) == ["Bat {flier.id + 1}, of the west cave"]
}

test "ripe fruit, falling seeds and the bats' trails all shine" {
  set_time_limit(12m)
  (tab, twin) = (open_world(), twin_after(0))
  tab.click("Pause")
  falling = twin.droppings.filter(seed => twin.tick - seed.tick < 30 and land.has_soil(seed.at))
  expect falling.size > 0
  expect falling.all(seed => brightness(tab, seed.at.point()) > 150)

  // The last frame was drawn 15 ticks on from the twin, so the twin's bats are on their own trails.
  tab.click("Play")
  wait(250ms)
  tab.click("Pause")
  on_trails = twin.bats.filter(
    flier => flier.is_airborne()
      and land.is_pasture(Spot.under(flier.flight.at))
      and twin.woods.guts[flier.id].seeds.size >= 2
  )
  expect on_trails.size > 0
  expect on_trails.all(flier => brightness(tab, flier.flight.at) > 105)

  tap_over(tab, open_field)
  wait(250ms)
  later = twin_after(1)
  crown = Crown(
    later.woods.trees.size,
    Tree { at: open_field, fruit: :fig, origin: :planted, born: 3 },
    later.tick,
  )
  for number in 0..8 { expect brightness(tab, crown.place_of_fruit(number)) > 180 }
}

test "years later, wild trees of each fruit's color stand on what was grass" {
  set_time_limit(12m)
  tab = open_world()
  tab.click("Leave it to her")
  tab.click("16×")
  skip(tab, 14s)
  twin = twin_after(56 * 16)
  grown = twin.woods.trees.filter(
    tree => woods.is_wild(tree) and land.is_pasture(tree.at) and tree.born < 12
  )
  (mangoes, figs) =
    (grown.filter(tree => tree.fruit == :mango), grown.filter(tree => tree.fruit == :fig))

  // A few are hidden under a taller neighbor, or a bat.
  expect mangoes.count(tree => is_gold(color_over(tab, moonlit_side(tree.at)))) * 4
    >= mangoes.size * 3
    > 9
  expect figs.count(tree => is_violet(color_over(tab, moonlit_side(tree.at)))) * 4
    >= figs.size * 3
    > 9
}
