// How far the restoration has come.
import ./bat { Bat }
import ./growth { Shade }
import ./land { Side, Spot }
import ./woods { Tree }
import ./world { World }

// The crowns of two grown trees about touch when their trunks are this many meters apart.
const touching_meters = 60

// `gap` is the widest stretch of open ground on the best way from one forest to the other, in
// meters. `crossing` is how many bats keep a stop on the far side of the stream.
pub data Survey { shaded_percent: Int, gap: Int, crossing: Int }

pub fn Survey.new(surveyed: World) -> Survey {
  claim result.crossing == surveyed.bats.count(flier => crosses(flier, surveyed.woods.trees))

  (trees, night) = (surveyed.woods.trees, surveyed.night())
  Survey {
    shaded_percent: shaded_percent(Shade(trees, night)),
    gap: widest_gap(trees.filter(tree => growth.is_grown(tree, night))),
    crossing: surveyed.bats.count(
      flier => flier.memory.kept.any(stop => land.bank_of(trees[stop].at) != flier.home)
    ),
  }
}

spec fn crosses(flier: Bat, trees: [Tree]) -> Bool {
  any stop in flier.memory.kept {
    trees.get(stop) is some(tree) and land.bank_of(tree.at) != flier.home
  }
}

fn shaded_percent(shade: Shade) -> Int {
  samples = land.pasture_grid()
  samples.count(spot => shade.at(spot) > 0) * 100 / samples.size
}

fn is_old_forest(tree: Tree, side: Side) -> Bool {
  tree.origin is :old_growth and land.bank_of(tree.at) == side
}

// Spreads out from the west forest, always by the shortest hop, until it reaches the east one.
fn widest_gap(trees: [Tree]) -> Int {
  var waiting = trees.map(tree => (tree, if is_old_forest(tree, :west) { 0.0 } else { 1e9 }))
  var widest = 0.0
  loop {
    var nearest = 0
    for place, (_, meters) in waiting {
      if meters < waiting[nearest].1 { nearest = place }
    }

    (reached, hop) = waiting.swap_remove(nearest)
    widest = max(widest, hop)
    if is_old_forest(reached, :east) {
      return (widest - touching_meters).to_int_clamped(0, land.width)
    }

    for edit entry in waiting { entry.1 = min(entry.1, reached.at.distance(entry.0.at)) }
  }
}

// A gap is given in whole meters, so part of one doesn't count.
pub fn crowns_touch(one: Spot, other: Spot) -> Bool { one.is_within(touching_meters + 1, other) }

// The trunks that can be reached from this side's old forest, from crown to crown.
pub fn canopy_from(side: Side, trees: [Tree]) -> List<Spot> {
  var reached = trees.filter(tree => is_old_forest(tree, side)).map(tree => tree.at)
  var others = trees.filter(tree => not is_old_forest(tree, side)).map(tree => tree.at), next = 0
  while next < reached.size {
    from = reached[next]
    reached.extend(others.filter(at => crowns_touch(from, at)))
    others.retain(at => not crowns_touch(from, at))
    next += 1
  }

  reached
}

pub table Milestone | news: Str {
  crossed           | "A bat has made the far bank part of its round."
  joined            | "The two forests have met. A squirrel could cross without touching the ground."
  half_shaded       | "Half of the pasture is in the shade of trees."
}

pub fn Survey.has_reached(self, milestone: Milestone) -> Bool {
  match milestone {
    :crossed => @crossing > 0
    :joined => @gap == 0
    :half_shaded => @shaded_percent >= 50
  }
}
