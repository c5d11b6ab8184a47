fn fig(x: i16, y: i16, origin: woods.Origin = :planted) -> Tree {
  Tree { at: Spot { x, y }, fruit: :fig, origin, born: 0 }
}

test "the gap is the longest hop on the best way across" {
  forests: List<Tree> = [
    fig(10, 0, origin: :old_growth),
    fig(200, 500, origin: :old_growth),
    fig(1400, 500, origin: :old_growth),
  ]
  expect widest_gap(forests) == 1140
  expect widest_gap(forests + [fig(900, 500), fig(500, 500), fig(900, 1000)]) == 440
  expect widest_gap(forests + List.filled_by(19, k => fig(i16(260 + k * 60), 500))) == 0
}

test "shade is measured over the pasture alone" {
  expect shaded_percent(Shade([fig(110, 500)], 0)) == 0
  expect shaded_percent(Shade(land.pasture_grid().map(at => fig(at.x, at.y)), 0)) == 100
}

test "a new world has reached no milestone" (milestone: Milestone) {
  expect not Survey(World(1)).has_reached(milestone)
}
