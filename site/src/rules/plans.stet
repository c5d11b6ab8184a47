// What the restorer plants, and where, when the choice is left to her.
import ./calendar
import ./changes { scent_range }
import ./fruit { Fruit }
import ./growth
import ./land { Side, Spot }
import ./survey
import ./woods { Tree }
import ./world { World }

const middle: Spot = Spot { x: land.width / 2, y: land.height / 2 }

// She plants every other afternoon, which gives the bats time to learn of the last tree.
pub fn is_planting_time(tick: Size) -> Bool {
  calendar.night_at(tick) % 2 == 0 and calendar.since_dusk(tick) == calendar.ticks_per_night - 40
}

// It's none if her basket is empty, if the bats could smell no open pasture, or if she's keeping
// her last sapling back.
pub fn next_sapling(current: World) -> (Spot, Fruit)? {
  // She never picks a spot that would be refused, or one that no bat could smell.
  claim if result is some((at, _)) {
    current.woods.refusal(at, current.night()) is none
      and any stop in current.stops() { stop.is_within(scent_range, at) }
  }

  // No cave is left with nothing of hers to smell while she plants on for the other.
  claim if result is some((at, _)) and any side: Side { is_left_out(side, current) } {
    any side: Side {
      is_left_out(side, current) and is_smelled_by(side, at, current)
    }
  }

  (trees, night, stops) = (current.woods.trees, current.night(), current.stops())
  hers = trees.filter(woods.is_planted)
  left_out = Side.all.filter(side => is_left_out(side, current))
  is_last = hers.size == woods.most_saplings - 1
  spots = if is_last { spots_for_last_sapling(trees, night) } else { land.pasture_grid() }
  choices = spots.filter(
    at => current.woods.refusal(at, night) is none
      and stops.any(stop => stop.is_within(scent_range, at))
      and (left_out.is_empty() or left_out.any(side => is_smelled_by(side, at, current)))
  )
  (try choices.max_by(at => promise_of(at, trees, hers)), try kind_for(night, hers))
}

// Whether the bats of this cave can smell none of her trees.
fn is_left_out(side: Side, current: World) -> Bool {
  not current.woods.trees.any(
    tree => woods.is_planted(tree) and is_smelled_by(side, tree.at, current)
  )
}

fn is_smelled_by(side: Side, at: Spot, current: World) -> Bool {
  current.bats.any(
    flier => flier.home == side and changes.can_smell(flier.memory.kept, at, current.woods)
  )
}

// The best spot is far out in the open, toward the middle, and within scent of her other trees.
fn promise_of(at: Spot, trees: [Tree], hers: [Tree]) -> F64 {
  openness = trees.map(tree => tree.at.distance(at)).min() else 0.0
  links = min(hers.count(tree => tree.at.is_within(scent_range, at)), 2)
  openness + F64(links) * 70.0 - at.distance(middle) * 0.15
}

// Of the kinds that will bear for the next three nights, the one that she has planted least.
fn kind_for(night: Size, hers: [Tree]) -> Fruit? {
  Fruit.all
    .filter(kind => [1, 2, 3].all(ahead => kind.ripeness(calendar.season_of(night + ahead)) > 0))
    .min_by(kind => hers.count(tree => tree.fruit == kind))
}

// ## Her last sapling
//
// Glades slow the closing of the last few meters, mostly at the stream. So she keeps her last
// sapling back until there's a spot where it leaves the forests joined.

// She aims for them to have met by this night, which is the last of her fifth year.
const aimed_night = 5 * calendar.nights_per_year - 1

const last_year_of_waiting = 6

// The night by whose dusk it has to leave them joined, or none once she has given up waiting.
fn night_to_join_by(tonight: Size) -> Size? {
  // In years 1 to 5 she can count on every seedling that will have grown in time for her aim.
  if tonight < aimed_night { return aimed_night }

  // In year 6 she has missed that, and waits for a spot that joins them at the very next dusk.
  if calendar.year_of(tonight) <= last_year_of_waiting { return tonight + 1 }
  none
}

// Any spot will do if she has given up waiting, or if the forests will meet without it.
fn spots_for_last_sapling(trees: [Tree], tonight: Size) -> List<Spot> {
  then = night_to_join_by(tonight) else return land.pasture_grid()
  grown = trees.filter(tree => growth.is_grown(tree, then))
  (west, east) = (survey.canopy_from(:west, grown), survey.canopy_from(:east, grown))
  will_meet = west.any(trunk => east.has(trunk))
  if will_meet { land.pasture_grid() } else { spots_that_join(west, east) }
}

// Where a crown would touch both canopies. Such places are few and small, so she looks closely.
fn spots_that_join(west: [Spot], east: [Spot]) -> List<Spot> {
  land.pasture_grid(apart: 10).filter(
    at => west.any(trunk => survey.crowns_touch(trunk, at))
      and east.any(trunk => survey.crowns_touch(trunk, at))
  )
}

expect [0, 38, 40, 47, 48].map(night => night_to_join_by(Size(night))) == [39, 39, 41, 48, none]
