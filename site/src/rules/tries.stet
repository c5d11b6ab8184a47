// One try at filling a pasture: what was planted and when, and what has come of it.
import json { Json }
import ./calendar
import ./chronicle { Chronicle }
import ./fruit { Fruit }
import ./ids
import ./land { Spot }
import ./mowing { Mowing }
import ./plans
import ./woods

pub data Planting is Json { tick: Size, at: Spot, fruit: Fruit }

// A moment to go back to: the first dusk, or just before the planting at this place in the order.
pub type Bookmark = start | before(place: Size)

// `pasts` has the chronicle as it was just before each planting. She has mown since the tick
// `mown_from`, as mowing.stet explains.
pub type Try {
  pub readonly seed: Int,
  pub readonly plantings: List<Planting> = [],
  pub readonly mown_from: Size = 0,
  pub readonly now: Chronicle,
  pub readonly is_left_to_her: Bool = false,
  pasts: List<Frozen<Chronicle>> = [],
}
  // Nothing but the seed, the plantings, the mowing and the time decides what there is.
  claim @mown_from <= @now.pasture.tick
  claim identical(some(@now), grown(@seed, @plantings, @mown_from, @now.pasture.tick))
  claim every place, planting in @plantings {
    planting.tick <= @now.pasture.tick
      and every earlier in @plantings[..place] { earlier.tick <= planting.tick }
  }
  // Its plantings are only ever added to, and no tick that has gone by becomes mown or unmown.
  claim every method {
    @seed == old @seed and @plantings[..old @plantings.size] == old @plantings
  }
  claim every method { min(@mown_from, old @now.pasture.tick) == old @mown_from }
  claim @pasts.size == @plantings.size
  claim every place, past in @pasts {
    past.pasture.tick == @plantings[place].tick
      and identical(
        some(past.value),
        grown(@seed, @plantings[..place], min(@mown_from, past.pasture.tick), past.pasture.tick),
      )
  }

// What has come of a seed by this tick, if each of these saplings was planted at its own.
pub spec fn grown(seed: Int, plantings: [Planting], mown_from: Size, tick: Size) -> Chronicle? {
  decreases plantings.size + tick

  if plantings.last() is some(last) and last.tick == tick {
    after_planting(try grown(seed, plantings[..plantings.size - 1], mown_from, tick), last)
  } else if tick > 0 {
    earlier = try grown(seed, plantings, min(mown_from, tick - 1), tick - 1)
    after_a_tick(earlier, if mown_from < tick { :mown } else { :unmown })
  } else {
    at_first(seed)
  }
}

fn at_first(seed: Int) -> Chronicle? { Chronicle(seed) }

fn after_a_tick(take then: Chronicle, mowing: Mowing) -> Chronicle? {
  then.step(mowing)
  then
}

fn after_planting(take then: Chronicle, planting: Planting) -> Chronicle? {
  then.plant(planting.at, planting.fruit) catch _ { return none }
  then
}

pub fn Try.new(seed: Int) -> Try { Try { seed, now: Chronicle(seed) } }

// The pasture as a visitor finds it, soon after dark. The restorer has planted her first two
// saplings, and the bats have just discovered them. She goes on planting until the visitor does, so
// that someone who only watches sees it all.
pub fn Try.opening(seed: Int) -> Try {
  var opened = Try(seed)
  for (at, kind) in [
    (Spot { x: 450, y: 470 }, Fruit.mango),
    (Spot { x: 1160, y: 560 }, Fruit.fig),
  ] {
    opened.plant(at, kind) catch _ { panic("these spots are open pasture") }
  }

  for _ in 0..3 * calendar.ticks_per_night + 170 { opened.step() }
  opened.leave_to_her(true)
  opened
}

pub fn Try.tick(self) -> Size { @now.pasture.tick }

// Her trees, by their ids in the woods, in the order that they were planted.
pub fn Try.saplings(self) -> List<Size> { ids.matching(@now.pasture.woods.trees, woods.is_planted) }

pub fn Try.leave_to_her(edit self, is_left: Bool) { @is_left_to_her = is_left }

pub fn Try.plant(edit self, at: Spot, kind: Fruit) {
  claim fails == (old @now.pasture.woods.refusal(at, @now.pasture.night()) is not none)
  claim if fails { identical(self, old self) }
  claim if succeeds {
    @plantings == old @plantings + [Planting { tick: @tick(), at, fruit: kind }]
  }

  (past, planting) = (Frozen.of(@now), Planting { tick: @tick(), at, fruit: kind })
  @now.plant(at, kind)
  @pasts.push(past)
  @plantings.push(planting)
}

pub fn Try.step(edit self) { @now.step(:mown) }

// This is only for growing an old save again. Unmown ticks all come before the first mown one.
pub fn Try.step_unmown(edit self) {
  require @mown_from == @tick()

  @now.step(:unmown)
  @mown_from = @now.pasture.tick
}

// Lets a tick go by, and returns the kind that the restorer planted in it, if any. Her turn opens
// the tick, so between two ticks it's always either still to come or over.
pub fn Try.play(edit self) -> Fruit? {
  claim @tick() == old @tick() + 1
  claim if result is none { @plantings == old @plantings } else { @is_left_to_her }
  claim woods.spares_the_glades(old @now.pasture.woods.trees, @now.pasture.woods.trees)

  plan = if @is_left_to_her and plans.is_planting_time(@tick()) {
    plans.next_sapling(@now.pasture)
  } else {
    none
  }

  if plan is some((at, kind)) {
    @plant(at, kind) catch _ { panic("she picks a spot that's accepted") }
  }

  @step()
  plan.map(((_, kind)) => kind)
}

pub fn Try.has(self, bookmark: Bookmark) -> Bool {
  if bookmark is :before(place) { place < @plantings.size } else { true }
}

// This try as it was then, but with the planting left to the visitor. She mows from there on, even
// if she didn't the first time.
pub fn Try.back_at(self, bookmark: Bookmark) -> Try {
  require @has(bookmark)
  claim result.seed == @seed and not result.is_left_to_her
  claim result.mown_from == min(@mown_from, result.tick())
  claim match bookmark {
    :start => result.tick() == 0 and result.plantings.is_empty()
    :before(place) =>
      result.tick() == @plantings[place].tick and result.plantings == @plantings[..place]
  }

  :before(place) = bookmark else return Try(@seed)
  Try {
    seed: @seed,
    plantings: @plantings[..place],
    mown_from: min(@mown_from, @plantings[place].tick),
    now: @pasts[place].value,
    pasts: @pasts[..place],
  }
}

// Going back to a sapling undoes its planting, and all that has happened since.
pub proof fn goes_back_exactly(then: Try, later: Try, place: Size) {
  require later.seed == then.seed and place < later.plantings.size
  require later.plantings[..place] == then.plantings and later.plantings[place].tick == then.tick()
  require min(later.mown_from, then.tick()) == then.mown_from
  claim identical(later.back_at(:before(place)).now, then.now)
}
