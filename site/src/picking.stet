// Which bat or tree the visitor is asking for.
import shading { Vec2 }
import ./picture/crowns { Crown }
import ./picture/scene { Outlook }
import ./picture/sky { Sky }
import ./picture/spotlight { Subject }
import ./picture/wings { Pose }
import ./rules/bat { Bat }
import ./rules/ids
import ./rules/land { Spot }
import ./rules/world { World }

// A pixel's size only sets how softly a leaf's edge is drawn, and not where that edge is.
const any_pixel_size: F32 = 1

// Bats are too quick to aim at, so a tap finds one only while the world is paused. Between leaves,
// it finds the nearest trunk whose ground or crown it's in.
pub fn subject_at(shown: World, point: Vec2, outlook: Outlook, is_paused: Bool) -> Subject? {
  at = Spot.under(point)
  if is_paused and bat_at(shown, at) is some(id) { return :bat(id) }
  all = crowns.by_id(shown.woods.trees, shown.tick)
  if leaves_at(shown, all, point, outlook) is some(id) { return :tree(id) }
  :tree(shown.woods.tree_at(at) else try crown_at(shown, all, at))
}

fn bat_at(shown: World, at: Spot) -> Size? {
  shown.bats
    .filter(flier => flier.is_airborne() and Pose(flier, shown.tick).covers(at.point()))
    .min_by(flier => at.squared_distance(Spot.under(flier.flight.at)))?.id
}

// The tree whose leaves are on top here. A card's bright trees are drawn over the rest.
fn leaves_at(shown: World, all: [Crown], point: Vec2, outlook: Outlook) -> Size? {
  light = Sky(shown.tick, F32(outlook.seconds), outlook.daylight, any_pixel_size)
  leafy = ids.matching(all, crown => crown.has_leaves_at(point, light))
  bright = outlook.subject?.trees(shown) else []
  bright.last_where(id => leafy.has(id)) else try crowns.on_top(leafy, all)
}

// A large crown spreads well past the ground that its trunk takes up.
fn crown_at(shown: World, all: [Crown], at: Spot) -> Size? {
  ids
    .matching(all, crown => crown.covers(at.point()))
    .min_by(id => at.squared_distance(shown.woods.trees[id].at))
}

// The next bat that's trying a change, or just the next one if none is.
pub fn next_bat(bats: [Bat], picked: Subject?) -> Size {
  claim every id, flier in bats {
    if flier.memory.trial is not none and picked != :bat(id) {
      bats[result].memory.trial is not none
    }
  }

  all = ids.of(bats)
  in_turn = if picked is some(:bat(id)) { all[id + 1..] + all[..id] } else { all }
  in_turn.first_where(id => bats[id].memory.trial is not none) else in_turn[0]
}
