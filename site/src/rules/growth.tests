import ./gut { Seed }

fn mango(x: i16, origin: woods.Origin) -> Tree {
  Tree { at: Spot { x, y: 500 }, fruit: :mango, origin, born: 2 }
}

// The first tree's crop.
fn crop_among(trees: [Tree], night: Size) -> Size { crop_of(trees[0], night, Shade(trees, night)) }

test "a sapling bears as soon as it's planted, while it's in season" {
  expect [2, 3, 4, 5, 6].map(night => crop_among([mango(500, :planted)], night))
    == [150, 200, 150, 50, 0]
}

test "neighbors cut a wild tree's crop, but not that of one which the restorer tends" {
  wild = mango(500, :wild(0, Seed { fruit: :mango, parent: 0, number: 0, due: 0 }))
  neighbors = [mango(470, :old_growth), mango(530, :old_growth), mango(600, :old_growth)]
  expect crop_among([wild], 3) == 0
  expect crop_among([wild], 11) == 100
  expect crop_among([wild] + neighbors, 11) == 20
  expect crop_among([mango(500, :planted)] + neighbors, 11) == 200
}

test "a seed does best among other droppings, and never roots in the stream or off the land" {
  (shade, field) = (Shade([], 0), Spot { x: 500, y: 500 })
  expect chance_of_rooting(field, shade, 2) > chance_of_rooting(field, shade, 0) > 0.0
  expect chance_of_rooting(Spot { x: 853, y: 0 }, shade, 2) == 0.0
  expect chance_of_rooting(Spot { x: 500, y: -40 }, shade, 2) == 0.0
}
