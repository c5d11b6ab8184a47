import ./fruit { Fruit }

const cave: Spot = Spot { x: 0, y: 0 }

// Every round that a bat thinks of, among trees in a row at these distances from its cave. Each
// tree has fruit, and the round's second stop gave the least.
fn ideas(distances: [i16], round: Round) -> List<List<Size>> {
  var forest = Woods(distances.map(x => (Spot { x, y: 0 }, :fig)))
  for id in 0..distances.size { forest.set_ripe(id, 3) }

  eaten = List.filled_by(round.size, place => Size(if place == 1 { 0 } else { 5 }))
  var rng = random.new(1), found = List<List<Size>>()
  for _ in 0..300 {
    (_, changed) = propose(round, eaten, cave, forest, edit rng) else continue
    if not found.has(changed) { found.push(changed) }
  }

  found.sorted()
}

test "a bat adds a stop, trades or skips its poorest, or swaps two" {
  expect ideas([100, 200, 300, 150], [0, 1, 2])
    == [[0, 2], [0, 2, 1], [0, 3, 1, 2], [0, 3, 2], [1, 0, 2]]
}

test "a tree is found only if it can be smelled from a stop" {
  expect ideas([100, 200, 499], [0, 1]).any(round => round.has(2))
  expect ideas([100, 200, 500], [0, 1]) == [[1, 0]]
}

test "a round that's too long for one night isn't tried" {
  expect ideas([1300, 1400, 1500], [0, 1]).any(round => round.has(2))
  expect ideas([1300, 1400, 1501], [0, 1]) == [[1, 0]]
}

// Two old figs for a round, and near them an old, a planted and a wild tree of this kind.
fn mixed_grove(kind: Fruit) -> Woods {
  var forest = Woods([
    (Spot { x: 400, y: 500 }, Fruit.fig),
    (Spot { x: 400, y: 550 }, Fruit.fig),
    (Spot { x: 500, y: 450 }, kind),
  ])
  forest.plant(Spot { x: 500, y: 500 }, kind, 0)
  carrier = forest.add_bat()
  forest.set_ripe(2, 1)
  _ = forest.feed(carrier, 2, 0)
  _ = forest.drop_seed(carrier, Spot { x: 500, y: 560 }, 100, true, :mown)
  forest
}

test "a single fruit of any kind is smelled, on an old, a planted or a wild tree" {
  var forest = mixed_grove(each(Fruit.all)), rng = random.new(1)
  expect follow_nose([0, 1], forest, edit rng) is none

  tree = Size(each(2, 3, 4))
  forest.set_ripe(tree, 1)
  expect follow_nose([0, 1], forest, edit rng) == tree
}

test "a laden tree is far likelier to be picked, whoever planted it" {
  var forest = mixed_grove(:mango), rng = random.new(1)
  laden = Size(each(2, 3, 4))
  for tree in 2..5 {
    forest.set_ripe(tree, if tree == laden { 40 } else { 10 })
  }

  picks = List.filled_by(100, _ => follow_nose([0, 1], forest, edit rng))
  expect picks.count(pick => pick == laden) > 85
}
