fn mango(x: i16, origin: woods.Origin) -> Tree {
  Tree { at: Spot { x, y: 500 }, fruit: :mango, origin, born: 2 }
}

// The first tree's crop.
fn crop_among(trees: [Tree], night: Size) -> Size { crop_of(trees[0], night, Shade(trees, night)) }

test "a sapling bears from the night after it's planted, while it's in season" {
  expect [2, 3, 4, 5, 6].map(night => crop_among([mango(500, :planted)], night))
    == [0, 76, 57, 19, 0]
}

test "two neighbors cut a crop to a third, unless the restorer tends the tree" {
  neighbors = [mango(470, :old_growth), mango(530, :old_growth), mango(600, :old_growth)]
  expect crop_among([mango(500, :old_growth)] + neighbors, 3) == 26
  expect crop_among([mango(500, :planted)] + neighbors, 3) == 76
}

test "no seed roots in the stream, or off the land" {
  shade = Shade([], 0)
  expect chance_of_rooting(Spot { x: 500, y: 500 }, shade) > 0.0
  expect chance_of_rooting(Spot { x: 853, y: 0 }, shade) == 0.0
  expect chance_of_rooting(Spot { x: 500, y: -40 }, shade) == 0.0
}
