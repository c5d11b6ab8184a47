// Helpers that look a pasture over, for the tests of several modules.
import ../ids
import ../land { Spot }
import ../tries { Try }
import ../woods { Woods }

// A world's random numbers can't be compared, so the two also have to be alike a while later.
pub fn is_same(found: Try?, wanted: Try) -> Bool {
  var one = copy (found else return false), other = copy wanted
  if not looks_same(one, other) { return false }
  for _ in 0..300 {
    one.step()
    other.step()
  }

  looks_same(one, other)
}

fn looks_same(one: Try, other: Try) -> Bool {
  (ours, theirs) = (one.now.pasture, other.now.pasture)
  (one.seed, one.tick(), one.is_left_to_her) == (other.seed, other.tick(), other.is_left_to_her)
    and one.mown_from == other.mown_from
    and one.plantings == other.plantings
    and one.now.surveys == other.now.surveys
    and ours.woods == theirs.woods
    and ours.bats == theirs.bats
    and ours.droppings == theirs.droppings
}

// The wild trees, from this place in the woods on, that are less than 60 meters from a sapling that
// was planted before they came up.
pub fn intruders(told: Try, from: Size = 0) -> Int {
  trees = told.now.pasture.woods.trees
  ids.of(trees)[from..].count(
    id => woods.is_wild(trees[id])
      and trees[..id].any(hers => hers.origin is :planted and hers.at.distance(trees[id].at) < 60.0)
  )
}

// A new bat eats from the first tree, and drops the seed here, where it's lucky. This returns
// whether a tree came up.
pub fn takes_root(take forest: Woods, at: Spot) -> Bool {
  (carrier, tree_count) = (forest.add_bat(), forest.trees.size)
  forest.set_ripe(0, 1)
  _ = forest.feed(carrier, 0, 0)
  expect forest.drop_seed(carrier, at, 100, true, :mown) is not none
  forest.trees.size > tree_count
}
