// The small changes that a bat thinks of making to its round. They're only guesses, and
// memory.stet decides which of them last.
import random { Rng }
import ./land { Spot }
import ./memory { Round }
import ./woods { Woods }

// A bat smells fruit within this many meters of a stop that it already makes. That's why trees have
// to be planted as stepping stones.
pub const scent_range = 300

// A bat won't try a longer round than this, which is about a night's flying. With a full meal at
// every stop, it can still be late home.
const longest_meters = 3000.0

// Each `tree` is an id in the woods, and the other numbers are places in the round.
pub type Change =
  | add(tree: Size)
  | trade(place: Size, tree: Size)
  | skip(place: Size)
  | reorder(place: Size)

// Thinks of a change, where `eaten` is what each stop gave when the round was last flown. It's none
// if the idea is no use, as when there's nothing new to smell.
pub fn propose(
  round: Round,
  eaten: [Size],
  roost: Spot,
  forest: Woods,
  edit rng: Rng,
) -> (Change, Round)? {
  claim if result is some((named, tried)) { differs_only_by(named, round, tried) }
  claim if result is some((:add(tree) | :trade(_, tree), _)) { is_tempting(tree, round, forest) }

  poorest = try eaten.find(try eaten.min())
  roll = rng.below(10)
  change: Change = if roll == 0 {
    :skip(poorest)
  } else if roll == 1 {
    :reorder(rng.below(round.size - 1))
  } else if roll < 6 and round.size < memory.most_stops {
    :add(try follow_nose(round, forest, edit rng))
  } else {
    :trade(poorest, try follow_nose(round, forest, edit rng))
  }

  changed = try Round.of(apply(change, round, roost, forest))
  if length_of(changed, roost, forest) > longest_meters { return none }
  (change, changed)
}

// A new stop has fruit on it, and is within scent of an old one.
pub spec fn is_tempting(tree: Size, round: [Size], forest: Woods) -> Bool {
  tree < forest.trees.size and forest.ripe[tree] > 0 and not round.has(tree) and any stop in round {
    forest.trees.get(stop) is some(from) and from.at.is_within(scent_range, forest.trees[tree].at)
  }
}

// The new round is the old one with just this change.
pub spec fn differs_only_by(change: Change, was: [Size], now: [Size]) -> Bool {
  match change {
    :add(tree) => has_one_more(tree, was, now)
    :trade(place, tree) => place < was.size and has_one_more(tree, was.without(place), now)
    :skip(place) => place < was.size and now == was.without(place)
    :reorder(place) =>
      place + 1 < was.size and now == was[..place] + [was[place + 1], was[place]] + was[place + 2..]
  }
}

spec fn has_one_more(tree: Size, was: [Size], now: [Size]) -> Bool {
  any place in 0..=was.size { now == was[..place] + [tree] + was[place..] }
}

// Picks a tree that isn't on the round. A laden one is far likelier than one with a fruit or two.
fn follow_nose(round: Round, forest: Woods, edit rng: Rng) -> Size? {
  scents = List.filled_by(forest.trees.size, id => {
    is_noticed =
      forest.ripe[id] > 0 and not round.has(id) and can_smell(round, forest.trees[id].at, forest)
    if is_noticed { F64(forest.ripe[id]).powi(3) } else { 0.0 }
  })

  Size(try rng.weighted(scents))
}

pub fn can_smell(round: Round, at: Spot, forest: Woods) -> Bool {
  round.any(stop => forest.trees[stop].at.is_within(scent_range, at))
}

fn apply(change: Change, round: Round, roost: Spot, forest: Woods) -> List<Size> {
  var stops: List<Size> = round
  if change is :reorder(place) { stops.swap(place, place + 1) }
  if change is :skip(place) | :trade(place, _) { _ = stops.remove(place) }
  if change is :add(tree) | :trade(_, tree) { return with_stop(stops, tree, roost, forest) }
  stops
}

// Fits the tree in wherever it's the shortest detour.
fn with_stop(stops: [Size], tree: Size, roost: Spot, forest: Woods) -> List<Size> {
  choices = List.filled_by(stops.size + 1, place => stops[..place] + [tree] + stops[place..])
  choices.min_by(choice => length_of(choice, roost, forest)) else panic("there's always a place")
}

// From the roost, once round and back, in straight lines.
fn length_of(stops: [Size], roost: Spot, forest: Woods) -> F64 {
  var meters = 0.0, from = roost
  for stop in stops {
    meters += from.distance(forest.trees[stop].at)
    from = forest.trees[stop].at
  }

  meters + from.distance(roost)
}
