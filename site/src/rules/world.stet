// The whole world, a tick at a time. It knows nothing of the page or the GPU.
import random { Rng }
import ./bat { Bat }
import ./calendar
import ./founding
import ./fruit { Fruit }
import ./growth { Shade }
import ./gut { Gut }
import ./land { Side, Spot }
import ./mowing { Mowing }
import ./woods { Tree, Woods }

const bats_per_cave = 50

// A bat whose round gives this many fruits in a night can raise a pup.
const fruits_for_a_pup = 16

// Fruit ripens a little at a time, so that the first bat to reach a tree doesn't get it all.
const ripenings_per_night = 24
const ticks_per_ripening = calendar.ticks_per_night / ripenings_per_night

// A bat with more seeds than this drops each as soon as it can. Otherwise they'd pile up in one
// that only hops about a tight grove.
const seeds_in_comfort = 8

// How long a dropped seed is remembered, for the picture's sake.
pub const dropping_ticks = calendar.ticks_per_night * 2

pub data Dropping { at: Spot, fruit: Fruit, tick: Size, took_root: Bool }

// `crops` is how much each tree ripens tonight. One that has sprouted since dusk isn't in it yet.
pub type World {
  pub readonly woods: Woods,
  pub readonly bats: List<Bat>,
  pub readonly tick: Size = 0,
  pub readonly droppings: List<Dropping> = [],
  crops: List<Size> = [],
  shade: Shade,
  rng: Rng,
}
  // Each bat has a gut of its own, so the one that drops a seed is the one that swallowed it.
  claim @bats.size == @woods.guts.size
  claim every id, flier in @bats { flier.id == id }
  claim every tree in @woods.trees {
    if tree.origin is :wild(_, _) { land.has_soil(tree.at) }
  }
  claim every method { woods.only_grows(old @woods.trees, @woods.trees) }
  // No bat is lost, or gets a new round in any way but by its own trials.
  claim every method {
    every id, was in old @bats { @bats.get(id) is some(now) and bat.learns_fairly(was, now) }
  }

pub fn World.new(seed: Int) -> World {
  var rng = random.new(seed)
  var forest = founding.old_forest(edit rng)
  bats = founding.first_bats(edit forest, edit rng)
  World { woods: forest, bats, shade: Shade([], 0), rng }
}

pub fn World.night(self) -> Size { calendar.night_at(@tick) }

// Where the trees are that some bat keeps on its round.
pub fn World.stops(self) -> List<Spot> {
  claim every at: Spot {
    result.has(at) == any flier in @bats { stops_at(at, flier.memory.kept, @woods.trees) }
  }

  var visited = Set<Spot>()
  for id, flier in @bats {
    invariant every at: Spot {
      visited.has(at) == any other in @bats[..id] { stops_at(at, other.memory.kept, @woods.trees) }
    }

    spec earlier = visited
    for place, tree in flier.memory.kept {
      invariant every at: Spot {
        visited.has(at)
          == (earlier.has(at) or stops_at(at, flier.memory.kept[..place], @woods.trees))
      }

      _ = visited.add(@woods.trees[tree].at)
    }
  }

  visited.keys()
}

spec fn stops_at(at: Spot, round: [Size], trees: [Tree]) -> Bool {
  any stop in round { trees.get(stop)?.at == at }
}

// A sapling that's in season comes with its fruit on, so that bats can smell it at the next dusk.
pub fn World.plant(edit self, at: Spot, kind: Fruit) {
  claim fails == (old @woods.refusal(at, @night()) is not none)
  claim if fails { identical(self, old self) }
  claim @woods.guts == old @woods.guts
  claim if succeeds {
    @woods.trees == old @woods.trees + [Tree { at, fruit: kind, origin: :planted, born: @night() }]
  }

  id = @woods.trees.size
  @woods.plant(at, kind, @night())
  @woods.set_ripe(id, growth.crop_of(@woods.trees[id], @night(), @shade))
}

pub fn World.step(edit self, mowing: Mowing) {
  claim @tick == old @tick + 1
  claim every tree in @woods.trees[old @woods.trees.size..] { is_under_its_bat(tree, @bats) }
  claim if mowing == :mown { woods.spares_the_glades(old @woods.trees, @woods.trees) }

  // Seeds go in and come out by the world's own clock, and a pup starts with none.
  claim every id, flier in old @bats {
    digests_on_time(flier, (old @woods.guts)[id], @woods.guts[id], old @tick)
  }

  claim every gut in @woods.guts[old @bats.size..] { gut.seeds.is_empty() and gut.dropped == 0 }

  // A seed has only one way into a bat, and one way out.
  claim never uses Woods.feed except [Bat.step]
  claim never uses Woods.drop_seed except [World.scatter]

  since_dusk = calendar.since_dusk(@tick)
  if since_dusk == 0 { @begin_night() }
  if since_dusk % ticks_per_ripening == 0 { @ripen(since_dusk / ticks_per_ripening) }
  spec (bats_before, guts_before) = (@bats, @woods.guts)
  for id in 0..@bats.size {
    invariant @bats.size == bats_before.size
    invariant every other in id..@bats.size {
      identical(@bats[other], bats_before[other]) and @woods.guts[other] == guts_before[other]
    }

    invariant every other in 0..id {
      digests_on_time(bats_before[other], guts_before[other], @woods.guts[other], @tick)
    }

    invariant every tree in @woods.trees[old @woods.trees.size..] {
      is_under_its_bat(tree, @bats[..id])
    }

    @step_bat(id, mowing)
  }

  @tick += 1
}

fn World.step_bat(edit self, id: Size, mowing: Mowing) {
  claim digests_on_time((old @bats)[id], (old @woods.guts)[id], @woods.guts[id], @tick)
  claim every other, gut in @woods.guts { other == id or gut == (old @woods.guts)[other] }

  @bats[id].step(edit @woods, @tick)
  if @bats[id].is_airborne() { @scatter(id, mowing) }
}

// In one tick, the only seed that can leave a bat is its oldest, once that's due. One that enters
// is from the stop where it's feeding, and has all of its fruit's time still to wait.
spec fn digests_on_time(flier: Bat, was: Gut, now: Gut, tick: Size) -> Bool {
  may_drop = was.seeds.first() is some(oldest) and oldest.due <= tick
  (now.dropped == was.dropped or (may_drop and now.dropped == was.dropped + 1))
    and every seed in now.seeds {
      seed.number < was.dropped + was.seeds.size
        or (flier.activity is :feeding(place, _)
          and flier.memory.tonight().get(place) == seed.parent
          and seed.due == tick + seed.fruit.gut_ticks)
    }
}

// The tree is wild, and the bat that carried its seed is in the air right above it.
spec fn is_under_its_bat(tree: Tree, bats: [Bat]) -> Bool {
  tree.origin is :wild(id, _)
    and bats.get(id) is some(carrier)
    and carrier.activity is :flying(_) | :homing
    and tree.at == Spot.under(carrier.flight.at)
}

fn World.begin_night(edit self) {
  // Dusk wakes every bat that's at home, and leaves alone one that's still out.
  claim every flier in @bats { flier.activity is not :asleep }
  claim every id, was in old @bats {
    if was.activity is :asleep {
      @bats[id].activity is :waking(_)
    } else {
      identical(@bats[id], was)
    }
  }

  // Dusk moves no seed.
  claim every id, gut in @woods.guts {
    if id < old @bats.size {
      gut == (old @woods.guts)[id]
    } else {
      gut.seeds.is_empty() and gut.dropped == 0 and @bats[id].activity is :waking(_)
    }
  }

  night = @night()
  @shade = Shade(@woods.trees, night)
  @crops = @woods.trees.map(tree => growth.crop_of(tree, night, @shade))
  @droppings.retain(dropping => @tick - dropping.tick < dropping_ticks)
  for side in Side.all {
    invariant every pup in @bats[old @bats.size..] { pup.activity is :asleep }
    invariant every gut in @woods.guts[old @bats.size..] {
      gut.seeds.is_empty() and gut.dropped == 0
    }

    @raise_pup(side)
  }

  for edit flier in @bats { flier.wake(@woods, @tick, edit @rng) }
}

// A night's ripenings add up to the tree's crop, and no more than that hangs before it rots. Each
// tree starts at its own turn, so that those with a single fruit don't all ripen it at once.
fn World.ripen(edit self, turn: Int) {
  for tree, crop in @crops {
    done = (turn + tree) % ripenings_per_night
    fresh = crop * (done + 1) / ripenings_per_night - crop * done / ripenings_per_night
    @woods.set_ripe(tree, Size(min(@woods.ripe[tree] + fresh, crop)))
  }
}

spec fn can_raise_a_pup(mother: Bat, side: Side) -> Bool {
  mother.home == side and mother.memory.record is some(usual) and usual.fruits >= fruits_for_a_pup
}

// A cave has one pup a night at most, which starts out with its mother's round.
fn World.raise_pup(edit self, side: Side) {
  spec has_room = (old @bats).count(flier => flier.home == side) < bats_per_cave
  claim if has_room and any mother in old @bats { can_raise_a_pup(mother, side) } {
    @bats.last() is some(pup)
      and identical(@bats, old @bats + [pup])
      and pup.home == side
      and any mother in old @bats {
        can_raise_a_pup(mother, side) and pup.memory.kept == mother.memory.kept
      }
  } else {
    identical(@bats, old @bats)
  }

  if @bats.count(flier => flier.home == side) >= bats_per_cave { return }
  rounds = @bats
    .filter(
      flier => flier.home == side and (flier.memory.record?.fruits else 0) >= fruits_for_a_pup
    )
    .map(mother => mother.memory.kept)
  round = @rng.choice(rounds) else return
  @bats.push(Bat(@woods.add_bat(), side, round))
}

// A seed that's due comes out in the next second or so of flight, wherever the bat is by then.
fn World.scatter(edit self, id: Size, mowing: Mowing) {
  // A dropping is the seed that left the bat, and it took root just if there's a new tree.
  claim if @woods.guts[id].dropped == old @woods.guts[id].dropped {
    @droppings == old @droppings
  } else {
    @droppings
      == old @droppings + [
        Dropping {
          at: Spot.under(@bats[id].flight.at),
          fruit: old @woods.guts[id].seeds[0].fruit,
          tick: @tick,
          took_root: @woods.trees != old @woods.trees,
        },
      ]
  }

  carried = @woods.guts[id].seeds.size
  if carried == 0 or (carried <= seeds_in_comfort and not @rng.chance(0.05)) { return }
  at = Spot.under(@bats[id].flight.at)
  tree_count = @woods.trees.size
  nearby = @droppings.count(dropping => dropping.at.is_within(16, at))
  is_lucky = @rng.chance(growth.chance_of_rooting(at, @shade, nearby))
  seed = @woods.drop_seed(id, at, @tick, is_lucky, mowing) else return
  @droppings.push(Dropping {
    at,
    fruit: seed.fruit,
    tick: @tick,
    took_root: @woods.trees.size > tree_count,
  })
}
