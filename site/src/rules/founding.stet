// What's there on the first night: two scraps of forest, and a few bats that know only their own.
import random { Rng }
import ./bat { Bat }
import ./fruit { Fruit }
import ./ids
import ./land { Side, Spot }
import ./memory { Round }
import ./woods { Woods }

const founders_per_cave = 24

// Far more spots are offered than will fit, so the forest comes out dense.
pub fn old_forest(edit rng: Rng) -> Woods {
  var offered = List<(Spot, Fruit)>()
  for _ in 0..2200 {
    at = Spot { x: i16(rng.below(land.width)), y: i16(rng.below(land.height)) }
    side = land.bank_of(at)
    if land.outside_forest(at.point(), side) < 0 and land.has_soil(at) {
      offered.push((at, Fruit.all[rng.below(Fruit.all.size)]))
    }
  }

  Woods(offered)
}

// Each starts with a round of three trees, picked blindly from its own forest.
pub fn first_bats(edit forest: Woods, edit rng: Rng) -> List<Bat> {
  proved require forest.guts.is_empty()
  claim result.size == forest.guts.size and every id, founder in result { founder.id == id }

  var bats = List<Bat>()
  for side in Side.all {
    nearby = ids.matching(forest.trees, tree => land.bank_of(tree.at) == side)
    for _ in 0..founders_per_cave {
      bats.push(Bat(forest.add_bat(), side, Round(rng.sample(nearby, 3))))
    }
  }

  bats
}
