import ./helpers/checking { intruders }
import ./helpers/playing { play_until }
import ./notes { Notes }

test "the opening pasture, left to her until year 5, has nine saplings and a survey of each dusk" {
  set_time_limit(2m)
  var played = Notes(Try.opening(1))
  expect play_until(edit played, 32) == [:crossed, :joined, :half_shaded]
  hers = played.current
  expect hers.plantings.map(planting => "{planting.fruit.name}").join(" ")
    == "mango fig palm guava guava mango cecropia fig guava"
  expect hers.plantings.map(planting => calendar.night_at(planting.tick))
    == [0, 0, 4, 6, 8, 10, 12, 16, 24]
  expect [0, 8, 16, 24, 32].map(night => hers.now.surveys[night].shaded_percent)
    == [1, 6, 25, 41, 53]
  expect hers.now.night_of(:joined).map(calendar.date_of) == "early summer of year 4"
}

test "a sapling that's refused isn't written down" {
  var refused = Try(1)
  expect refused.plant(Spot { x: 750, y: 500 }, :fig) fails :not_pasture
  expect refused.plantings.is_empty()
}

test "the opening pasture, left to her until year 6, is joined and well shaded, with clear glades" {
  set_time_limit(2m)
  var played = Notes(Try.opening(1))
  expect play_until(edit played, 40).has(:joined)
  hers = played.current
  expect hers.plantings.size == 9 and hers.now.latest_survey().shaded_percent >= 45
  expect intruders(hers) == 0
}
