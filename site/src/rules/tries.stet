// One try at filling a pasture: what was planted and when, and what has come of it.
import json { Json }
import ./calendar
import ./chronicle { Chronicle }
import ./fruit { Fruit }
import ./land { Spot }
import ./plans
import ./woods

pub data Planting is Json { tick: Size, at: Spot, fruit: Fruit }

// A moment to go back to: the first dusk, or just before the planting at this place in the order.
pub type Bookmark = start | before(place: Size)

// `pasts` has the chronicle as it was just before each planting.
pub type Try {
  pub readonly seed: Int,
  pub readonly plantings: List<Planting> = [],
  pub readonly now: Chronicle,
  pub readonly is_left_to_her: Bool = false,
  pasts: List<Frozen<Chronicle>> = [],
}
  claim @pasts.size == @plantings.size

pub fn Try.new(seed: Int) -> Try { Try { seed, now: Chronicle(seed) } }

// The pasture as a visitor finds it, soon after dark. The restorer has planted her first two
// saplings, and the bats have just discovered them. She goes on planting until the visitor does, so
// that someone who only watches sees it all.
pub fn Try.opening(seed: Int) -> Try {
  var opened = Try(seed)
  for (at, kind) in [
    (Spot { x: 450, y: 470 }, Fruit.mango),
    (Spot { x: 1160, y: 560 }, Fruit.fig),
  ] {
    opened.plant(at, kind) catch _ { panic("these spots are open pasture") }
  }

  for _ in 0..3 * calendar.ticks_per_night + 170 { opened.step() }
  opened.leave_to_her(true)
  opened
}

pub fn Try.tick(self) -> Size { @now.pasture.tick }

// Her trees, by their ids in the woods, in the order that they were planted.
pub fn Try.saplings(self) -> List<Size> {
  trees = @now.pasture.woods.trees
  List.filled_by(trees.size, id => Size(id)).filter(id => woods.is_planted(trees[id]))
}

pub fn Try.leave_to_her(edit self, is_left: Bool) { @is_left_to_her = is_left }

pub fn Try.plant(edit self, at: Spot, kind: Fruit) {
  past = Frozen.of(@now)
  @now.plant(at, kind)
  @pasts.push(past)
  @plantings.push(Planting { tick: @tick(), at, fruit: kind })
}

pub fn Try.step(edit self) { @now.step() }

// Lets a tick go by, and returns the kind that the restorer planted in it, if any. Her turn opens
// the tick, so between two ticks it's always either still to come or over.
pub fn Try.play(edit self) -> Fruit? {
  plan = if @is_left_to_her and plans.is_planting_time(@tick()) {
    plans.next_sapling(@now.pasture)
  } else {
    none
  }

  if plan is some((at, kind)) {
    @plant(at, kind) catch _ { panic("she picks a spot that's accepted") }
  }

  @step()
  plan.map(((_, kind)) => kind)
}

pub fn Try.has(self, bookmark: Bookmark) -> Bool {
  if bookmark is :before(place) { place < @plantings.size } else { true }
}

// This try as it was then, but with the planting left to the visitor.
pub fn Try.back_at(self, bookmark: Bookmark) -> Try {
  require @has(bookmark)

  :before(place) = bookmark else return Try(@seed)
  Try {
    seed: @seed,
    plantings: @plantings[..place],
    now: @pasts[place].value,
    pasts: @pasts[..place],
  }
}
