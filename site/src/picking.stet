// Which bat or tree the visitor is asking for.
import ./picture/spotlight { Subject }
import ./rules/bat { Bat }
import ./rules/land { Spot }
import ./rules/world { World }

// Bats are too quick to aim at, so a tap finds one only while the world is paused.
pub fn subject_at(shown: World, at: Spot, is_paused: Bool) -> Subject? {
  caught = shown.bats.find_where(
    flier => flier.is_airborne() and at.is_within(12, Spot.under(flier.flight.at))
  )
  if is_paused and caught is some(id) { return :bat(id) }
  :tree(try shown.woods.tree_at(at))
}

// The next bat that's trying a change, or just the next one if none is.
pub fn next_bat(bats: [Bat], picked: Subject?) -> Size {
  first: Int = if picked is some(:bat(id)) { id + 1 } else { 0 }
  in_turn = List.filled_by(bats.size - 1, k => Size((first + k) % bats.size))
  in_turn.first_where(id => bats[id].memory.trial is not none) else in_turn[0]
}
