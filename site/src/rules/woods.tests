import random
import ./founding
import ./growth
import ./helpers/checking { takes_root }

const home: Spot = Spot { x: 100, y: 500 }
const field: Spot = Spot { x: 500, y: 500 }

// One mango tree with five fruits on it, and one bat.
fn lone_mango() -> Woods {
  var woods = Woods([(home, Fruit.mango)])
  _ = woods.add_bat()
  woods.set_ripe(0, 5)
  woods
}

test "a bat eats what there is, and gets no seed from a bare tree" {
  var woods = lone_mango()
  meals = List.filled_by(3, _ => woods.feed(0, 0, 0))
  expect meals == [4, 1, 0]
  expect woods.guts[0].seeds.size == 2
}

test "a seed is carried for a while, and grows where it's dropped" {
  var woods = lone_mango()
  _ = woods.feed(0, 0, 800)
  expect woods.drop_seed(0, field, 841, true, :mown) is none
  seed = woods.drop_seed(0, field, 842, true, :mown) else panic("the seed is due")
  expect woods.trees[1..] == [Tree { at: field, fruit: :mango, origin: :wild(0, seed), born: 1 }]
}

test "a seed is lost if it's unlucky, or falls beside a trunk" {
  var woods = lone_mango()
  for _ in 0..2 { _ = woods.feed(0, 0, 0) }
  expect woods.drop_seed(0, field, 100, false, :mown) is not none
  expect woods.drop_seed(0, Spot { x: 123, y: 500 }, 100, true, :mown) is not none
  expect woods.trees.size == 1 and woods.guts[0].seeds.is_empty()
}

test "she plants only on open pasture" {
  var woods = lone_mango()
  woods.plant(field, :fig, 0)
  expect woods.plant(Spot { x: 500, y: 523 }, :fig, 0) fails Refusal.crowded
  expect woods.plant(Spot { x: 150, y: 600 }, :fig, 0) fails Refusal.not_pasture
  woods.plant(Spot { x: 500, y: 524 }, :fig, 0)
  expect woods.saplings_left(0) == 4
}

test "she has six saplings, and one more in each of the next three years" {
  var woods = lone_mango()
  for k in 0..6 { woods.plant(Spot { x: 500, y: i16(k * 50) }, :fig, 0) }
  expect woods.plant(field, :fig, 7) fails Refusal.no_saplings
  expect [7, 8, 16, 24, 800].map(night => woods.saplings_left(night)) == [0, 1, 2, 3, 3]
}

test "she can't plant in a clearing of either forest, the stream, her yard or off the land" {
  (x, y) = each(
    (200, 500),
    (110, 780),
    (1400, 500),
    (1490, 230),
    (750, 500),
    (1010, 750),
    (500, -1),
    (500, 1001),
    (-1, 50),
    (1601, 950),
  )
  var woods = Woods([])
  expect woods.plant(Spot { x: i16(x), y: i16(y) }, :fig, 0) fails Refusal.not_pasture
}

// The claims take land.is_pasture on trust, so this holds it against the forests that really grow.
test "the pasture stays clear of the old trees, and reaches nearly to them" (seed: u8) {
  var rng = random.new(seed)
  (forest, pasture) = (founding.old_forest(edit rng), land.pasture_grid())
  for side in land.Side.all {
    trunks = forest.trees.map(tree => tree.at).filter(at => (at.x < 800) == (side == :west))
    expect trunks.size > 40
    expect not pasture.any(at => trunks.any(trunk => trunk.is_within(20, at)))
    expect pasture.any(at => trunks.any(trunk => trunk.is_within(60, at)))
  }
}

test "the tree at a spot is the nearest of those that leave it no room" {
  woods = Woods([(field, Fruit.fig), (Spot { x: 530, y: 500 }, Fruit.fig)])
  found = [476, 477, 514, 516].map(x => woods.tree_at(Spot { x: i16(x), y: 500 }))
  expect found == [none, 0, 0, 1]
}

test "a seed takes root 60 meters from her tree, and no nearer" {
  var woods = lone_mango()
  woods.plant(field, each(Fruit.all), 0)
  offsets: [(i16, i16); 6] = [(59, 0), (42, 42), (-59, -10), (60, 0), (36, 48), (0, -60)]
  expect offsets.map(((x, y)) => takes_root(woods, Spot { x: 500 + x, y: 500 + y }))
    == [false, false, false, true, true, true]
}

test "a seed that falls in a glade is used up, and the next stays in the bat" {
  var woods = lone_mango()
  woods.plant(field, :fig, 0)
  woods.set_ripe(1, 1)
  for tree in [0, 1] { _ = woods.feed(0, Size(tree), 0) }
  expect woods.drop_seed(0, Spot { x: 530, y: 500 }, 100, true, :mown)?.fruit == :mango
  expect woods.trees.size == 2 and woods.guts[0].seeds.map(seed => seed.fruit) == [Fruit.fig]
}

// The mango has a seedling in the field.
fn with_a_seedling() -> Woods {
  var woods = lone_mango()
  _ = woods.feed(0, 0, 0)
  _ = woods.drop_seed(0, field, 100, true, :mown)
  woods
}

test "old trees and wild ones have no glade" {
  expect takes_root(with_a_seedling(), Spot { x: each(home.x, field.x) + 30, y: 500 })
}

test "a sapling may stand near a seedling, which stays, or in another's glade, and has its own" {
  var woods = with_a_seedling()
  woods.plant(Spot { x: 540, y: 500 }, :guava, 0)
  woods.plant(Spot { x: 590, y: 500 }, :palm, 0)
  (seedling, summer) = (woods.trees[1], 11)
  expect seedling.at == field
    and growth.crop_of(seedling, summer, growth.Shade(woods.trees, summer)) > 0

  // Each of these spots is well outside the other sapling's glade.
  for x in [540, 590] {
    expect not takes_root(woods, Spot { x: i16(x), y: 559 })
    expect takes_root(woods, Spot { x: i16(x), y: 560 })
  }
}
