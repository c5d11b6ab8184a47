import ./gut { Seed }
import ./ids
import ./land { Spot }

fn child_of(parent: Size?) -> Tree {
  origin: woods.Origin = if parent is some(id) {
    :wild(0, Seed { fruit: :fig, parent: id, number: 0, due: 0 })
  } else {
    :planted
  }

  Tree { at: Spot { x: 0, y: 0 }, fruit: :fig, origin, born: 0 }
}

test "a line runs over several generations, and leaves out cousins" {
  trees = [child_of(none), child_of(none), child_of(0), child_of(1), child_of(2), child_of(0)]
  expect ancestors(trees, 4) == [2, 0] and ancestors(trees, 1).is_empty()
  expect descendants(trees, 0) == [2, 4, 5] and descendants(trees, 2) == [4]
}

test "a tree's descendants are just those that have it as an ancestor" (picks: List<u8>) {
  // It starts with one line of four generations, and each pick adds a child or a stranger.
  var trees: List<Tree> = [child_of(none), child_of(0), child_of(1), child_of(2)]
  for pick in picks {
    trees.push(child_of(if pick > 200 { none } else { some(Size(pick % trees.size)) }))
  }

  expect ancestors(trees, 3) == [2, 1, 0]
  for id in ids.of(trees) {
    expect descendants(trees, id) == ids.of(trees).filter(other => ancestors(trees, other).has(id))
  }
}
