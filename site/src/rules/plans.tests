import ./survey { Survey }

fn leave_to_her(edit tended: World, nights: Int) {
  for _ in 0..nights * calendar.ticks_per_night {
    tended.step()
    if is_planting_time(tended.tick) and next_sapling(tended) is some((at, kind)) {
      tended.plant(at, kind)
    }
  }
}

test "from the opening's two saplings, she joins the forests within five years" {
  set_time_limit(2m)
  var tended = World.opening(each(1..=4))
  leave_to_her(edit tended, 5 * calendar.nights_per_year)
  found = Survey(tended)
  expect found.has_reached(:joined) and found.has_reached(:crossed)
}

// In the last two, all of the most open spots are out of one cave's scent.
test "she joins the forests within five years from an unplanted pasture too" {
  set_time_limit(4m)
  var tended = World(each(0, 1, 2, 16, 346))
  leave_to_her(edit tended, 5 * calendar.nights_per_year)
  expect Survey(tended).has_reached(:joined)
}

test "she plants every other day while she has a sapling, and picks kinds that are about to bear" {
  set_time_limit(2m)
  var tended = World(1)
  leave_to_her(edit tended, 34)
  hers = tended.woods.trees.filter(woods.is_planted)
  expect hers.map(tree => tree.born) == [0, 2, 4, 6, 8, 10, 12, 16, 24]
  expect hers.all(tree => tree.fruit.ripeness(calendar.season_of(tree.born + 1)) > 0)
  expect Fruit.all.all(kind => hers.any(tree => tree.fruit == kind))
}

// Late bats are rare, so tuning the world may call for another seed, night and bat here.
test "a bat that's late home in a real pasture is judged on its whole flight" {
  set_time_limit(2m)
  var tended = World(31)
  leave_to_her(edit tended, 19)
  late = copy tended.bats[54]
  expect late.activity is :homing

  leave_to_her(edit tended, 1)
  expect tended.bats[54].activity is :asleep
  expect tended.bats[54].lesson is some(:usual(flown) | :kept(flown, _) | :given_up(flown, _))
    and late.flight.meters < flown.meters < late.flight.meters + 200
}
