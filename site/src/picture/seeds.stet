// The fruit on the trees, and its seeds as they're carried and as they fall.
import shading { direction, fract, saturate, sqrt }
import ../rules/bat { Bat }
import ../rules/world { World }
import ./colors
import ./crowns { Crown }
import ./glows { Glows }

// A laden tree has a couple of hundred fruits, so the count of sparks goes by the square root.
pub fn add_fruit(edit lights: Glows, shown: World) {
  for id, tree in shown.woods.trees {
    ripe = shown.woods.ripe[id]
    if ripe == 0 { continue }
    crown = Crown(id, tree, shown.tick)
    for k in 0..(sqrt(F32(ripe)) * 1.3).to_int_clamped(1, 18) {
      lights.spark(crown.place_of_fruit(k), 1.15, colors.of_fruit(tree.fruit) * 1.1 + 0.06)
    }
  }
}

// A bat's seeds follow it like beads. The last in line is the oldest, and will be the next to fall.
pub fn add_carried(edit lights: Glows, shown: World, flier: Bat) {
  if not flier.is_airborne() { return }
  carried = shown.woods.guts[flier.id].seeds
  for place, seed in carried {
    behind = direction(flier.flight.heading) * (4 + F32(carried.size - place) * 5.5)
    lights.spark(flier.flight.at - behind, 1.6, colors.of_fruit(seed.fruit) * 2.2)
  }
}

// A seed flashes as it falls, and sends out a ring if it takes root.
pub fn add_falling(edit lights: Glows, shown: World) {
  for dropping in shown.droppings {
    age = F32(shown.tick - dropping.tick) / 110
    if age >= 1 { continue }
    (at, color) = (dropping.at.point(), colors.of_fruit(dropping.fruit))
    lights.spark(at, 1.9 - age * 1.5, color * (saturate(1 - age * 2) * 2.2))
    if dropping.took_root {
      lights.ring(at, sqrt(age) * 34, color * ((1 - age).powi(2) * 2))
    }
  }
}

// Fallen seeds lie in the grass for a while, and mark out the avenues that are to come.
pub fn add_fallen(edit lights: Glows, shown: World) {
  for dropping in shown.droppings {
    freshness = saturate(1 - F32(shown.tick - dropping.tick) / world.dropping_ticks)
    lights.spark(dropping.at.point(), 0.8, colors.of_fruit(dropping.fruit) * (freshness * 0.55))
  }
}
