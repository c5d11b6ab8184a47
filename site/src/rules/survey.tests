import ./calendar
import ./helpers/playing { run_nights }

fn fig(x: i16, y: i16, origin: woods.Origin = :planted) -> Tree {
  Tree { at: Spot { x, y }, fruit: :fig, origin, born: 0 }
}

test "the gap is the longest hop on the best way across" {
  forests: List<Tree> = [
    fig(10, 0, origin: :old_growth),
    fig(200, 500, origin: :old_growth),
    fig(1400, 500, origin: :old_growth),
  ]
  expect widest_gap(forests) == 1140
  expect widest_gap(forests + [fig(900, 500), fig(500, 500), fig(900, 1000)]) == 440
  expect widest_gap(forests + List.filled_by(19, k => fig(i16(260 + k * 60), 500))) == 0
}

test "a canopy reaches the far forest just when there's no gap" (shifts: [(u8, u8); 3]) {
  // Each hop is from 56 to 63 meters east, and up to 15 north or south.
  var trees: List<Tree> = [fig(700, 500, origin: :old_growth)]
  for place, (east, south) in shifts {
    trees.push(
      fig(
        trees[place].at.x + 56 + i16(east % 8),
        500 + i16(south % 16),
        origin: if place == 2 { :old_growth } else { :planted },
      )
    )
  }

  expect canopy_from(:west, trees).has(trees[3].at) == (widest_gap(trees) == 0)
  expect canopy_from(:east, trees).has(trees[0].at) == (widest_gap(trees) == 0)
}

test "shade is measured over the pasture alone" {
  expect shaded_percent(Shade([fig(110, 500)], 0)) == 0
  expect shaded_percent(Shade(land.pasture_grid().map(at => fig(at.x, at.y)), 0)) == 100
}

test "a new world has reached no milestone" (milestone: Milestone) {
  expect not Survey(World(1)).has_reached(milestone)
}

test "each milestone is reached at its mark, and not before" {
  expect Milestone.all.all(
    mark => Survey { shaded_percent: 50, gap: 0, crossing: 1 }.has_reached(mark)
  )
  expect not Milestone.all.any(
    mark => Survey { shaded_percent: 49, gap: 1, crossing: 0 }.has_reached(mark)
  )
}

// Whether hops of up to this many meters lead from the west forest to the east one.
fn can_hop_across(trees: [Tree], meters: Int) -> Bool {
  var reached = trees.filter(tree => tree.origin is :old_growth and tree.at.x < 800), next = 0
  while next < reached.size {
    from = reached[next].at
    for tree in trees {
      if tree.at.squared_distance(from) <= meters * meters and not reached.has(tree) {
        reached.push(tree)
      }
    }

    next += 1
  }

  reached.any(tree => tree.origin is :old_growth and tree.at.x > 800)
}

test "year by year, the figures agree with a plain count of bats and a plain search for a way" {
  set_time_limit(2m)
  var grown = World(each(1, 2)), from_west = 0, from_east = 0
  for x in [430, 670, 930, 1180] { grown.plant(Spot { x: i16(x), y: 500 }, :fig) }
  for _ in 0..4 {
    run_nights(edit grown, calendar.nights_per_year)
    (found, trees) = (Survey(grown), grown.woods.trees)
    is_east = trees.map(tree => F32(tree.at.x) > land.stream_x(F32(tree.at.y)))
    from_west = grown.bats.count(
      flier => flier.home == :west and flier.memory.kept.any(stop => is_east[stop])
    )
    from_east = grown.bats.count(
      flier => flier.home == :east and flier.memory.kept.any(stop => not is_east[stop])
    )
    expect found.crossing == from_west + from_east

    // A seedling is no bridge, and gives no shade.
    tall = trees.filter(
      tree => not woods.is_wild(tree) or tree.born + tree.fruit.nights_to_bear <= grown.night()
    )
    expect can_hop_across(tall, found.gap + 61)
    expect found.gap == 0 or not can_hop_across(tall, found.gap + 59)
    expect found.shaded_percent == shaded_percent(Shade(tall, 1000))
  }

  expect from_west > 0 and from_east > 0
}
