import ./survey { Milestone }

// Plays on to the dusk of this night, and returns the news that came on the way.
pub fn play_until(edit played: Try, night: Size) -> List<Milestone> {
  var news = List<Milestone>()
  while played.now.pasture.night() < night {
    _ = played.play()
    if played.now.is_dusk() { news.extend(played.now.news()) }
  }

  news
}

test "the opening pasture, left to her until year 5, has nine saplings and a survey of each dusk" {
  set_time_limit(2m)
  var hers = Try.opening(1)
  expect play_until(edit hers, 32) == [:crossed, :joined, :half_shaded]
  expect hers.plantings.map(planting => "{planting.fruit.name}").join(" ")
    == "mango fig palm guava guava mango cecropia fig guava"
  expect hers.plantings.map(planting => calendar.night_at(planting.tick))
    == [0, 0, 4, 6, 8, 10, 12, 16, 24]
  expect [0, 8, 16, 24, 32].map(night => hers.now.surveys[night].shaded_percent)
    == [1, 6, 25, 41, 53]
  expect hers.now.night_of(:joined).map(calendar.date_of) == "early summer of year 4"
}

test "a sapling that's refused isn't written down" {
  var refused = Try(1)
  expect refused.plant(Spot { x: 750, y: 500 }, :fig) fails :not_pasture
  expect refused.plantings.is_empty()
}

// The wild trees, from this place in the woods on, that are less than 60 meters from a sapling that
// was planted before they came up.
pub fn intruders(told: Try, from: Size = 0) -> Int {
  trees = told.now.pasture.woods.trees
  ids.of(trees)[from..].count(
    id => woods.is_wild(trees[id])
      and trees[..id].any(hers => hers.origin is :planted and hers.at.distance(trees[id].at) < 60.0)
  )
}

test "the opening pasture, left to her until year 6, is joined and well shaded, with clear glades" {
  set_time_limit(2m)
  var hers = Try.opening(1)
  expect play_until(edit hers, 40).has(:joined)
  expect hers.plantings.size == 9 and hers.now.latest_survey().shaded_percent >= 45
  expect intruders(hers) == 0
}
