import ./helpers/playing { run_nights, run_ticks }
import ./memory { Round }

// A world with a fig at each of these distances from the west edge, in a line between the caves.
fn with_figs(seed: Int, distances: [i16]) -> World {
  var world = World(seed)
  for x in distances { world.plant(Spot { x, y: 500 }, :fig) }
  world
}

const stepping_stones: [i16; 4] = [430, 670, 930, 1180]

fn wild_in_the_middle(world: World) -> Int {
  world.woods.trees.count(tree => woods.is_wild(tree) and 500 < tree.at.x < 1100)
}

test "stepping stones draw bats across, and their seeds fill the middle of the pasture" {
  set_time_limit(2m)
  var world = with_figs(each(1, 2, 3), stepping_stones)
  run_nights(edit world, 24)
  expect wild_in_the_middle(world) > 20
  expect world.bats.size > 60
}

test "bats of both caves come to keep stops that grew from their own seeds, and wild trees breed" {
  set_time_limit(2m)
  var world = with_figs(each(1, 2, 3), stepping_stones), sowers = Set<Size>()
  for _ in 0..80 {
    run_nights(edit world, 1)
    for flier in world.bats {
      for stop in flier.memory.kept {
        if world.woods.trees[stop].origin is :wild(id, _) and id == flier.id { _ = sowers.add(id) }
      }
    }
  }

  trees = world.woods.trees
  expect Side.all.all(side => sowers.keys().any(id => world.bats[id].home == side))
  expect world.bats.count(flier => flier.memory.kept.any(stop => woods.is_wild(trees[stop]))) > 50
  expect trees.any(tree => tree.origin is :wild(_, seed) and woods.is_wild(trees[seed.parent]))
}

test "a tree that's too far out to smell is never visited" {
  set_time_limit(2m)
  var world = with_figs(each(1, 2, 3), [830])
  fig = Size(world.woods.trees.size - 1)
  for _ in 0..24 * calendar.ticks_per_night {
    world.step(:mown)
    expect not world.bats.any(flier => flier.memory.tonight().has(fig))
  }

  expect wild_in_the_middle(world) == 0
}

// The proofs cover a gut and the woods by themselves. This watches the bats as a bystander would,
// and keeps its own account of who ate where.
test "each wild tree sprouts under a flying bat, from the oldest meal that it hadn't yet dropped" {
  set_time_limit(2m)
  var world = with_figs(each(1, 2), stepping_stones), meals = List.filled(100, List<Size>())
  var sown_homeward = 0
  for _ in 0..32 * calendar.ticks_per_night {
    tree_count = world.woods.trees.size
    world.step(:mown)
    for id, flier in world.bats {
      gut = world.woods.guts[id]
      if gut.dropped + gut.seeds.size == meals[id].size { continue }
      parent = gut.seeds[gut.seeds.size - 1].parent
      expect world.woods.trees[parent].at.is_within(17, Spot.under(flier.flight.at))
      meals[id].push(parent)
    }

    for tree in world.woods.trees[tree_count..] {
      :wild(carrier, seed) = tree.origin else panic("only bats are at work")
      expect world.bats[carrier].is_airborne()
      expect tree.at == Spot.under(world.bats[carrier].flight.at) and land.has_soil(tree.at)
      expect seed.parent == meals[carrier][world.woods.guts[carrier].dropped - 1]
      if world.bats[carrier].activity is :homing { sown_homeward += 1 }
    }
  }

  expect world.woods.trees.count(woods.is_wild) > 10 and sown_homeward > 0
}

// `fed_at` is the trees that lost fruit.
data Outing { round: Round, fruits: Int, fed_at: List<Size>, meters: F64 }

// Lets one bat fly until it's home, and measures the fruit that goes and the path that's flown.
fn watch_one_bat(edit world: World, id: Size) -> Outing {
  for turn in 0..ripenings_per_night { world.ripen(turn) }

  (round, ripe) = (world.bats[id].memory.tonight(), copy world.woods.ripe)
  var meters = 0.0
  for tick in 0..calendar.ticks_per_night * 2 {
    if world.bats[id].activity is :asleep { break }
    from = world.bats[id].flight.at
    world.bats[id].step(edit world.woods, Size(world.tick + tick))
    meters += F64((world.bats[id].flight.at - from).length())
  }

  expect world.bats[id].activity is :asleep
  Outing {
    round,
    fruits: ripe.sum() - world.woods.ripe.sum(),
    fed_at: round.filter(tree => world.woods.ripe[tree] < ripe[tree]),
    meters: meters.round(),
  }
}

// The bats take turns, so that it's clear who ate what.
fn watch_a_night(edit world: World) -> List<Outing> {
  world.begin_night()
  outings = List.filled_by(world.bats.size, id => watch_one_bat(edit world, id))
  world.tick += calendar.ticks_per_night
  outings
}

test "every bat keeps a changed round just when it beats the night before, and any new stop fed it" {
  set_time_limit(2m)
  var world = with_figs(each(1..5), stepping_stones), outcomes = Set<(Side, Bool, Bool)>()
  var hollow_wins = Set<Side>()
  founders = world.bats.size
  var last_night = watch_a_night(edit world)
  for _ in 0..40 {
    usual = world.bats.map(flier => flier.memory.kept)
    tonight = watch_a_night(edit world)
    for id, earlier in last_night {
      later = tonight[id]
      is_better = F64(later.fruits) / later.meters > F64(earlier.fruits) / earlier.meters
      was_fed = later.round.all(tree => usual[id].has(tree) or later.fed_at.has(tree))
      expect world.bats[id].memory.kept
        == (if is_better and was_fed { later.round } else { usual[id] })
      if later.round != usual[id] {
        expect earlier.round == usual[id]
        if was_fed {
          _ = outcomes.add((world.bats[id].home, id < founders, is_better))
        }

        if is_better and not was_fed { _ = hollow_wins.add(world.bats[id].home) }
      }
    }

    last_night = tonight
  }

  // In each cave, both founders and pups were seen to keep a change and to give one up.
  expect outcomes.size == 8

  // And each cave had a trial that did better, though its new stop was bare.
  expect hollow_wins.size == 2
}

test "a tree ripens exactly its crop in a night, and holds no more" {
  var world = with_figs(1, [830])
  fig = world.woods.trees.size - 1
  expect world.woods.ripe[fig] == 72
  world.woods.set_ripe(fig, 0)
  run_nights(edit world, 1)
  expect world.woods.ripe[fig] == 72
  run_nights(edit world, 1)
  expect world.woods.ripe[fig] == 72
}

test "wherever saplings are offered, trees stand on soil and no round has a stop twice" (
  seed: u8,
  offers: List<(u8, u8, Fruit)>,
) {
  set_time_limit(2m)
  var world = World(seed)
  for (x, y, kind) in offers {
    world.plant(Spot { x: i16(x) * 7 - 50, y: i16(y) * 5 - 50 }, kind) catch _ { continue }
  }

  run_nights(edit world, 3)
  expect world.woods.trees.all(tree => land.has_soil(tree.at))
  expect world.bats.all(flier => Set.of(flier.memory.kept).size == flier.memory.kept.size)
}

test "a cave has one pup a night at most, with the whole round of a well-fed bat of its own" {
  set_time_limit(2m)
  var world = with_figs(each(1, 2), stepping_stones), longest = 0
  expect world.bats.size == 48
  for _ in 0..40 {
    elders = world.bats
    world.step(:mown)
    pups = world.bats[elders.size..]
    for pup in pups {
      expect pups.count(other => other.home == pup.home) == 1
      expect elders.any(
        mother => mother.home == pup.home
          and mother.memory.kept == pup.memory.kept
          and (mother.memory.record?.fruits else 0) >= 16
      )
      longest = max(longest, pup.memory.kept.size)
    }

    run_ticks(edit world, calendar.ticks_per_night - 1)
  }

  expect longest > 3
  expect Side.all.all(side => world.bats.count(flier => flier.home == side) == 50)
}

test "each dusk the shade catches up with the trees, and old droppings are forgotten" {
  set_time_limit(2m)
  var world = with_figs(1, stepping_stones)
  for night in 0..32 {
    world.step(:mown)
    expect world.shade == Shade(world.woods.trees, night)
    expect world.droppings.all(dropping => calendar.night_at(dropping.tick) >= night - 2)
    run_ticks(edit world, calendar.ticks_per_night - 1)
  }
}

// Most of the claims would hold for a bat that did nothing.
test "in a full colony, every bat tries changes, drops its seeds and is home by dusk as a rule" {
  set_time_limit(2m)
  var world = with_figs(each(1, 2), stepping_stones), triers = Set<Size>(), late = 0
  run_nights(edit world, 32)
  for _ in 0..16 {
    swallowed = world.woods.guts.map(gut => gut.dropped + gut.seeds.size)
    run_ticks(edit world, 200)
    for flier in world.bats {
      if flier.is_out() and flier.memory.trial is not none { _ = triers.add(flier.id) }
    }

    run_ticks(edit world, 350)
    expect world.bats.count(flier => flier.is_out()) > 70

    run_ticks(edit world, calendar.ticks_per_night - 550)
    late += world.bats.count(flier => flier.is_out())
    for id, gut in world.woods.guts { expect gut.dropped >= swallowed[id] }
  }

  expect triers.size == 100

  // A bat that's still out at dusk is rare.
  expect late <= 1
}

// Plants the first year's saplings in rows of three, and returns the most seeds that any bat takes
// to bed in the next two years.
fn fullest_sleeper(seed: Int, corner: Spot, apart: Int, kinds: [Fruit]) -> Int {
  var world = World(seed), most = 0
  for k, kind in kinds {
    at = Spot { x: i16(corner.x + k % 3 * apart), y: i16(corner.y + k / 3 * apart) }
    world.plant(at, kind) catch _ { continue }
  }

  for _ in 0..2 * calendar.nights_per_year {
    run_nights(edit world, 1)
    for flier in world.bats {
      if not flier.is_out() { most = max(most, world.woods.guts[flier.id].seeds.size) }
    }
  }

  most
}

test "seeds don't pile up in a bat that only hops about a tight grove" {
  set_time_limit(2m)
  expect fullest_sleeper(3, Spot { x: 340, y: 540 }, 25, Fruit.all + [Fruit.guava]) <= 8
}

type GroveSpacing = Int where 24 <= it <= 60

test "no bat goes to bed with more than eight seeds, in any grove near a cave" (
  seed: u8,
  north: u8,
  apart: GroveSpacing,
  kinds: [Fruit; 6],
) {
  set_time_limit(4m)
  expect fullest_sleeper(seed, Spot { x: 340, y: 690 - i16(north) }, apart, kinds) <= 8
}
