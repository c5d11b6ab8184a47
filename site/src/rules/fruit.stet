// The five kinds of tree, each of which is known by its fruit.
import json { Json }
import ./calendar { Season, nights_per_year }

// `crop` is how many fruits a grown tree in full sun ripens in a night, in its `peak` season. A
// seed takes at least `gut_ticks` to pass through a bat, and then `nights_to_bear` to become a
// grown tree.
pub table Fruit | title: Str | peak: Season | crop: Size | gut_ticks: Size | nights_to_bear: Size {
  guava         | "Guava"    | 1            | 160        | 24              | 4
  mango         | "Mango"    | 3            | 200        | 42              | 6
  palm          | "Palm"     | 5            | 180        | 36              | 5
  cecropia      | "Cecropia" | 7            | 140        | 18              | 3
  fig           | "Fig"      | 0            | 72         | 30              | 6
}

Fruit is Json

pub const full_ripeness = 4

// How much of its crop the tree bears in this season, in quarters. Figs bear all year, as real ones
// do, and the others have three nights in each year with nothing.
pub fn Fruit.ripeness(self, season: Season) -> Size {
  claim result <= full_ripeness

  if self == :fig { return full_ripeness }
  apart = (season - @peak).abs()
  match min(apart, nights_per_year - apart) {
    0 => full_ripeness
    1 => 3
    2 => 1
    else => 0
  }
}

test "a season of fruit runs on over the new year" {
  year = List.filled_by(nights_per_year, season => Fruit.cecropia.ripeness(season))
  expect year == [3, 1, 0, 0, 0, 1, 3, 4]
}

test "there's a good crop of something besides figs in every season" (season: Season) {
  expect Fruit.all.any(fruit => fruit != :fig and fruit.ripeness(season) >= 3)
}
