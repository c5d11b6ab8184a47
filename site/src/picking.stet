// Which bat or tree the visitor is asking for.
import shading { Vec2 }
import ./picture/crowns { Crown }
import ./picture/scene { Outlook }
import ./picture/sky { Sky }
import ./picture/spotlight { Subject }
import ./picture/wings { Pose }
import ./rules/bat { Bat }
import ./rules/land { Spot }
import ./rules/world { World }

// Bats are too quick to aim at, so a tap finds one only while the world is paused. Between leaves,
// it finds the nearest trunk whose ground or crown it's in.
pub fn subject_at(shown: World, point: Vec2, outlook: Outlook, is_paused: Bool) -> Subject? {
  at = Spot.under(point)
  if is_paused and bat_at(shown, at) is some(id) { return :bat(id) }
  if leaves_at(shown, point, outlook) is some(id) { return :tree(id) }
  :tree(shown.woods.tree_at(at) else try crown_at(shown, at))
}

fn bat_at(shown: World, at: Spot) -> Size? {
  shown.bats
    .filter(flier => flier.is_airborne() and Pose(flier, shown.tick).covers(at.point()))
    .min_by(flier => at.squared_distance(Spot.under(flier.flight.at)))?.id
}

// The tree whose leaves are on top here. A card's trees are drawn last, in their own order. Of the
// rest a larger lies over a smaller, or else a newer over an older.
fn leaves_at(shown: World, point: Vec2, outlook: Outlook) -> Size? {
  (trees, light) = (shown.woods.trees, Sky(shown.tick, F32(outlook.seconds), outlook.daylight, 1))
  leafy = List
    .filled_by(trees.size, id => Size(id))
    .filter(id => Crown(id, trees[id], shown.tick).has_leaves_at(point, light))
  bright = outlook.subject?.trees(shown) else []
  bright.last_where(id => leafy.has(id))
    else try leafy.max_by(id => (Crown(id, trees[id], shown.tick).radius, id))
}

// A large crown spreads well past the ground that its trunk takes up.
fn crown_at(shown: World, at: Spot) -> Size? {
  trees = shown.woods.trees
  List
    .filled_by(trees.size, id => Size(id))
    .filter(id => Crown(id, trees[id], shown.tick).covers(at.point()))
    .min_by(id => at.squared_distance(trees[id].at))
}

// The next bat that's trying a change, or just the next one if none is.
pub fn next_bat(bats: [Bat], picked: Subject?) -> Size {
  claim every id, flier in bats {
    if flier.memory.trial is not none and picked != :bat(id) {
      bats[result].memory.trial is not none
    }
  }

  ids = List.filled_by(bats.size, id => Size(id))
  in_turn = if picked is some(:bat(id)) { ids[id + 1..] + ids[..id] } else { ids }
  in_turn.first_where(id => bats[id].memory.trial is not none) else in_turn[0]
}
