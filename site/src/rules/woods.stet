// Every tree, the fruit that hangs on it, and the seeds that are on their way from it inside bats.
// Other modules can only change these through the methods here, so the claims hold whatever they
// do.
import ./calendar
import ./fruit { Fruit }
import ./gut { Gut, Seed }
import ./land { Spot }
import ./mowing { Mowing }

// No two trunks are closer than this many meters.
pub const spacing = 24

// She mows this many meters around the trunk of each of her trees.
pub const glade_meters = 60

// The restorer has this many saplings in her first year, and one more each year up to the most.
const first_saplings = 6
pub const most_saplings = 9

// The most fruits that a bat eats for each seed that it swallows.
pub const largest_meal = 4

pub type Origin = old_growth | planted | wild(bat: Size, seed: Seed)

// `born` is the night on which it took root.
pub data Tree { at: Spot, fruit: Fruit, origin: Origin, born: Size }

// A tree is known by its place in `trees`, and a bat by its place in `guts`.
pub type Woods {
  pub readonly trees: List<Tree> = [],
  pub readonly ripe: List<Size> = [],
  pub readonly guts: List<Gut> = [],
}
  claim @ripe.size == @trees.size
  // Each seed in a bat is from a real tree, and is of that tree's kind.
  claim every carrier in @guts {
    every seed in carrier.seeds { is_from(seed, @trees) }
  }
  // Each wild tree grew from a seed of an older tree, which a bat has carried and dropped.
  claim every id, tree in @trees {
    if tree.origin is :wild(bat, seed) {
      is_from(seed, @trees)
        and seed.parent < id
        and seed.fruit == tree.fruit
        and bat < @guts.size
        and 0 <= seed.number < @guts[bat].dropped
    }
  }
  // No seed grows two trees.
  claim every later in 0..@trees.size {
    every earlier in 0..later { not share_a_seed(@trees[earlier], @trees[later]) }
  }
  claim every later in 0..@trees.size {
    every earlier in 0..later { not @trees[earlier].at.is_within(spacing, @trees[later].at) }
  }
  claim @trees.count(is_planted) <= most_saplings
  claim every tree in @trees {
    if tree.origin is :planted { land.is_pasture(tree.at) }
  }
  claim every method { only_grows(old @trees, @trees) }
  claim every method {
    every bat, was in old @guts {
      @guts.get(bat) is some(now) and gut.keeps_its_queue(was, now)
    }
  }

// No tree dies, moves or changes its story, and no new one is passed off as old growth.
pub spec fn only_grows(was: [Tree], now: [Tree]) -> Bool {
  was.size <= now.size and every id, tree in now {
    if id < was.size { tree == was[id] } else { tree.origin is not :old_growth }
  }
}

spec fn is_from(seed: Seed, trees: [Tree]) -> Bool {
  seed.parent < trees.size and trees[seed.parent].fruit == seed.fruit
}

spec fn share_a_seed(one: Tree, other: Tree) -> Bool {
  one.origin is :wild(bat, seed)
    and other.origin is :wild(other_bat, other_seed)
    and bat == other_bat
    and seed.number == other_seed.number
}

pub fn is_planted(tree: Tree) -> Bool { tree.origin is :planted }

pub fn is_wild(tree: Tree) -> Bool { tree.origin is :wild(_, _) }

// The old forest, with a tree at each of these spots that has room. Nothing else makes old growth.
pub fn Woods.new(old_growth: [(Spot, Fruit)]) -> Woods {
  claim result.guts.is_empty() and every tree in result.trees { tree.origin is :old_growth }

  var woods = Woods {}
  for (at, kind) in old_growth {
    if woods.has_room(at) {
      woods.trees.push(Tree { at, fruit: kind, origin: :old_growth, born: 0 })
      woods.ripe.push(0)
    }
  }

  woods
}

pub fn Woods.has_room(self, at: Spot) -> Bool {
  @trees.all(tree => not tree.at.is_within(spacing, at))
}

// The nearest of the trees that leave no room at this spot.
pub fn Woods.tree_at(self, at: Spot) -> Size? {
  if @has_room(at) { return none }
  distances = @trees.map(tree => tree.at.squared_distance(at))
  distances.find(try distances.min())
}

// ## The restorer

pub type Refusal = no_saplings | not_pasture | crowded

pub fn Woods.saplings_left(self, night: Size) -> Int {
  // She starts with six, and gets one more in each of the next three springs.
  claim result + @trees.count(is_planted) == 6 + min(night / calendar.nights_per_year, 3)

  min(first_saplings + calendar.year_of(night) - 1, most_saplings) - @trees.count(is_planted)
}

// Why she can't plant here, or none if she can.
pub fn Woods.refusal(self, at: Spot, night: Size) -> Refusal? {
  claim (result is none)
    == (@saplings_left(night) > 0
      and land.is_pasture(at)
      and every tree in @trees { tree.at.squared_distance(at) >= 24 * 24 })

  if @saplings_left(night) <= 0 { return :no_saplings }
  if not land.is_pasture(at) { return :not_pasture }
  if not @has_room(at) { return :crowded }
  none
}

pub fn Woods.plant(edit self, at: Spot, kind: Fruit, night: Size) {
  claim fails == (old @refusal(at, night) is not none)
  claim if fails { identical(self, old self) }
  claim @guts == old @guts
  claim if succeeds {
    @trees == old @trees + [Tree { at, fruit: kind, origin: :planted, born: night }]
  }

  if @refusal(at, night) is some(refusal) { fail refusal }
  @trees.push(Tree { at, fruit: kind, origin: :planted, born: night })
  @ripe.push(0)
}

fn Woods.is_in_a_glade(self, at: Spot) -> Bool {
  @trees.any(tree => is_planted(tree) and tree.at.is_within(glade_meters, at))
}

// No tree that has come up is less than 60 meters from one of hers.
pub spec fn spares_the_glades(was: [Tree], now: [Tree]) -> Bool {
  every id in was.size..now.size {
    if now[id].origin is :wild(_, _) { is_clear_of_hers(now[id].at, now) }
  }
}

spec fn is_clear_of_hers(at: Spot, trees: [Tree]) -> Bool {
  every tree in trees {
    if tree.origin is :planted { tree.at.squared_distance(at) >= 60 * 60 }
  }
}

// ## Fruit and seeds

pub fn Woods.set_ripe(edit self, tree: Size, fruits: Size) {
  claim every id, hanging in @ripe {
    hanging == if id == tree { fruits } else { (old @ripe)[id] }
  }

  claim @trees == old @trees and @guts == old @guts

  @ripe[tree] = fruits
}

// Makes room for one more bat's seeds, and returns the number that the bat is known by.
pub fn Woods.add_bat(edit self) -> Size {
  claim result == old @guts.size and @guts[..result] == old @guts and @guts[result].seeds.is_empty()
  claim @trees == old @trees

  @guts.push(Gut())
  @guts.size - 1
}

// The bat eats what it can, and swallows one seed unless the tree was bare. Returns how many
// fruits.
pub fn Woods.feed(edit self, bat: Size, tree: Size, now: Size) -> Size {
  require bat < @guts.size and tree < @trees.size
  claim result == min(old @ripe[tree], largest_meal) and @ripe[tree] == old @ripe[tree] - result
  claim @guts[bat].seeds.size == old @guts[bat].seeds.size + min(result, 1)
  claim @guts[bat].seeds[..old @guts[bat].seeds.size] == old @guts[bat].seeds
  claim every other in 0..@guts.size { other == bat or @guts[other] == (old @guts)[other] }
  claim if result > 0 {
    @guts[bat].seeds.last() is some(seed)
      and seed.parent == tree
      and seed.due > now
      and seed.due == now + seed.fruit.gut_ticks
  }

  claim @trees == old @trees

  meal = min(@ripe[tree], largest_meal)
  if meal == 0 { return 0 }
  kind = @trees[tree].fruit
  @ripe[tree] -= meal
  @guts[bat].swallow(kind, tree, now + kind.gut_ticks)
  meal
}

// The bat drops its oldest seed here, if that's due. It takes root if it's lucky, has room and is
// in no glade that she's mowing.
pub fn Woods.drop_seed(
  edit self,
  bat: Size,
  at: Spot,
  now: Size,
  is_lucky: Bool,
  mowing: Mowing,
) -> Seed? {
  require bat < @guts.size
  claim (result is not none) == (old @guts[bat].seeds.first() is some(oldest) and oldest.due <= now)
  claim if result is some(seed) { [seed] + @guts[bat].seeds == old @guts[bat].seeds }
  claim if result is none { identical(self, old self) }
  claim every other in 0..@guts.size { other == bat or @guts[other] == (old @guts)[other] }
  spec is_spared = mowing == :unmown or is_clear_of_hers(at, old @trees)
  claim if result is some(seed) and is_lucky and old @has_room(at) and is_spared {
    @trees
      == old @trees
        + [Tree { at, fruit: seed.fruit, origin: :wild(bat, seed), born: calendar.night_at(now) }]
  } else {
    @trees == old @trees
  }

  seed = try @guts[bat].pass(now)
  if is_lucky and @has_room(at) and not (mowing == :mown and @is_in_a_glade(at)) {
    @trees.push(Tree {
      at,
      fruit: seed.fruit,
      origin: :wild(bat, seed),
      born: calendar.night_at(now),
    })

    @ripe.push(0)
  }

  seed
}
