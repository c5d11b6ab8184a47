import ./survey { Survey }

fn left_to_her(seed: Int, years: Int) -> World {
  var tended = World.opening(seed)
  for _ in 0..years * calendar.nights_per_year * calendar.ticks_per_night {
    tended.step()
    if is_planting_time(tended.tick) and next_sapling(tended) is some((at, kind)) {
      tended.plant(at, kind)
    }
  }

  tended
}

test "left to herself, she joins the forests within five years" {
  set_time_limit(2m)
  found = Survey(left_to_her(each(1..=4), 5))
  expect found.has_reached(:joined) and found.has_reached(:crossed)
}
