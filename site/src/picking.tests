test "a tap on the outer leaves of her mango picks it" {
  opened = World.opening(1)
  expect subject_at(opened, Spot { x: 450, y: 444 }, false) is some(:tree(id))
    and opened.woods.trees[id].at == Spot { x: 450, y: 470 }
}
