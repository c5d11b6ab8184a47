// How trees grow, shade each other and bear. A crowded tree bears little, which keeps the bats
// looking outward for trees that stand in the open.
import ./calendar
import ./fruit
import ./land { Spot }
import ./woods { Tree }

// A tree's age in nights. Old growth was there long before the first night, and a sapling comes
// from the nursery old enough to bear.
pub fn age_of(tree: Tree, night: Size) -> Int {
  head_start: Int = match tree.origin {
    :old_growth => 100
    :planted => tree.fruit.nights_to_bear
    :wild(_, _) => 0
  }

  head_start + night - tree.born
}

pub fn is_grown(tree: Tree, night: Size) -> Bool {
  age_of(tree, night) >= tree.fruit.nights_to_bear
}

const cell_meters = 20
const columns = land.width / cell_meters + 1
const rows = land.height / cell_meters + 1
const shade_meters = 52

// For each square of the land, how many grown trees are near enough to shade it.
pub type Shade { counts: List<Int> }

pub fn Shade.new(trees: [Tree], night: Size) -> Shade {
  var counts = List.filled(columns * rows, 0)
  for tree in trees {
    if not is_grown(tree, night) { continue }
    (left, top) = cell_at(tree.at.x - shade_meters, tree.at.y - shade_meters)
    (right, bottom) = cell_at(tree.at.x + shade_meters, tree.at.y + shade_meters)
    for row in top..=bottom {
      for column in left..=right {
        center = Spot { x: i16(column * cell_meters), y: i16(row * cell_meters) }
        if center.is_within(shade_meters, tree.at) { counts[row * columns + column] += 1 }
      }
    }
  }

  Shade { counts }
}

// The column and row of the square whose center is nearest.
fn cell_at(x: Int, y: Int) -> (Int, Int) {
  half = cell_meters / 2
  (((x + half) / cell_meters).clamp(0, columns - 1), ((y + half) / cell_meters).clamp(0, rows - 1))
}

pub fn Shade.at(self, spot: Spot) -> Int {
  (column, row) = cell_at(spot.x, spot.y)
  @counts[row * columns + column]
}

// How many fruits the tree ripens tonight. The restorer prunes around her own, so they keep the
// sun.
pub fn crop_of(tree: Tree, night: Size, shade: Shade) -> Size {
  if not is_grown(tree, night) { return 0 }
  crowding = match tree.origin {
    :planted => 0
    :wild(_, _) => shade.at(tree.at)       // This counts its own unpruned boughs.
    :old_growth => shade.at(tree.at) + 11  // It's hung with vines, too.
  }

  in_full_sun =
    tree.fruit.crop * tree.fruit.ripeness(calendar.season_of(night)) / fruit.full_ripeness
  Size(Int(in_full_sun).ceil_div(1 + crowding * crowding))
}

// The chance that a seed survives where it falls, given the droppings that have fallen there
// lately. A lone seed is nearly always lost in the grass, so trees come up along the busiest
// flyways.
pub fn chance_of_rooting(at: Spot, shade: Shade, droppings_nearby: Int) -> F64 {
  if not land.has_soil(at) { return 0.0 }
  in_the_open = match droppings_nearby {
    0 => 0.03
    1 => 0.18
    else => 0.55
  }

  if shade.at(at) < 4 { in_the_open } else { in_the_open / 5.0 }
}
