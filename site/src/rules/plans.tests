import ./helpers/playing { play_until, run_nights }
import ./memory { Yield }
import ./notes { Notes }
import ./tries { Try }

// An unplanted pasture, which is handed to her at one night's dusk and played until another's.
fn handed_over(seed: Int, from: Size = 0, until: Size = 49) -> Try {
  var played = Notes(Try(seed))
  _ = play_until(edit played, from)
  played.leave_to_her(true)
  _ = play_until(edit played, until)
  played.current
}

test "from the opening's two saplings, she joins the forests within five years" {
  set_time_limit(2m)
  var played = Notes(Try.opening(each(1..=4)))
  _ = play_until(edit played, played.current.now.pasture.night() + 5 * calendar.nights_per_year)
  found = played.current.now.latest_survey()
  expect found.has_reached(:joined) and found.has_reached(:crossed)
}

// In the last two, all of the most open spots are out of one cave's scent.
test "she joins the forests within five years from an unplanted pasture too" {
  set_time_limit(4m)
  hers = handed_over(each(0, 1, 2, 16, 346), until: 5 * calendar.nights_per_year)
  expect hers.now.latest_survey().has_reached(:joined)
}

// In each of these, glades left a gap of a few meters into the sixth year.
test "she keeps her last sapling until it joins the forests, within five years" {
  set_time_limit(4m)
  hers = handed_over(each(379, 683, 1880, 3422), until: 39)
  expect hers.now.latest_survey().has_reached(:joined)
  expect hers.now.pasture.woods.trees.count(woods.is_planted) == 9
}

test "when she has missed the five years, her last sapling still joins the forests" {
  set_time_limit(4m)
  (seed, night) = each((31_200, 0), (500_178, 5))
  hers = handed_over(seed, from: Size(night))
  expect calendar.date_of(calendar.night_at(hers.plantings[8].tick)) == "early summer of year 6"
  expect hers.now.night_of(:joined).map(calendar.date_of) == "late summer of year 6"
}

// She's handed these so late that she often still has a sapling in year 6.
test "in year 6 her last sapling leaves the forests joined at the next dusk, or waits for year 7" {
  set_time_limit(10m)
  var joined_by_it = 0, kept_to_the_end = 0
  for seed in 0..24 {
    hers = handed_over(seed, from: Size(10 + seed % 12 * 2))
    [.., eighth, ninth] =
      hers.plantings.map(planted => calendar.night_at(planted.tick)) else panic("she has planted")
    gaps = hers.now.surveys.map(found => found.gap)
    expect hers.plantings.size == 9 and ninth <= 48

    // She lets no turn go by once they've met, or are about to.
    for turn in max(eighth + 2, 40)..ninth by 2 { expect gaps[turn + 1] > 0 }
    if ninth == 48 {
      kept_to_the_end += 1
    } else if ninth >= 40 {
      expect gaps[ninth + 1] == 0
      joined_by_it += 1
    }
  }

  expect joined_by_it > 0 and kept_to_the_end > 0
}

test "if the forests have met by year 6, her last sapling goes at once to the most promising spot" {
  set_time_limit(2m)
  var played = Notes(Try.opening(1))
  for (is_left, night) in [(true, 24), (false, 40), (true, 41)] {
    played.leave_to_her(is_left)
    _ = play_until(edit played, Size(night))
  }

  hers = played.current
  expect hers.now.surveys[40].gap == 0
  expect hers.plantings[8..].map(planted => planted.at) == [Spot { x: 940, y: 980 }]
}

test "her first five years on pasture 31200 are as they always were" {
  set_time_limit(2m)
  expect handed_over(31_200).plantings[..8].map(
    planted => "{calendar.night_at(planted.tick)} {planted.fruit.name} {planted.at.x} {planted.at.y}"
  )
    == [
      "0 guava 540 380",
      "2 mango 1100 700",
      "4 palm 820 460",
      "6 cecropia 620 660",
      "8 fig 740 180",
      "10 mango 1020 260",
      "12 palm 860 820",
      "16 guava 620 940",
    ]
}

test "if no spot would join the forests, she plants her last sapling as year 7 begins" {
  set_time_limit(2m)
  var played = Notes(Try(1))
  for k, night in [0, 0, 0, 0, 0, 0, 8, 16] {
    _ = play_until(edit played, Size(night))
    played.plant(Spot { x: 700, y: i16(50 + k * 25) }, :fig)
  }

  played.leave_to_her(true)
  _ = play_until(edit played, 49)
  trees = played.current.now.pasture.woods.trees
  expect trees.filter(woods.is_planted)[8..].map(tree => tree.born) == [48]
}

test "she plants every other day while she has a sapling, and picks kinds that are about to bear" {
  set_time_limit(2m)
  hers = handed_over(1, until: 34).now.pasture.woods.trees.filter(woods.is_planted)
  expect hers.map(tree => tree.born) == [0, 2, 4, 6, 8, 10, 12, 16, 24]
  expect hers.all(tree => tree.fruit.ripeness(calendar.season_of(tree.born + 1)) > 0)
  expect Fruit.all.all(kind => hers.any(tree => tree.fruit == kind))
}

// Each is a night, a spot and a kind. They draw the east cave's bats far from home.
const far_flung: List<(Int, Spot, Fruit)> = [
  (0, Spot { x: 1020, y: 500 }, :guava),
  (2, Spot { x: 740, y: 460 }, :mango),
  (4, Spot { x: 860, y: 700 }, :palm),
  (6, Spot { x: 580, y: 700 }, :cecropia),
  (8, Spot { x: 1140, y: 740 }, :fig),
  (10, Spot { x: 740, y: 940 }, :mango),
  (12, Spot { x: 1020, y: 980 }, :palm),
  (16, Spot { x: 500, y: 420 }, :guava),
]

// Late bats are rare, so tuning the world may call for another seed, night and bat here.
test "a bat that's late home in a real pasture is judged on its whole flight" {
  set_time_limit(2m)
  var tended = World(475)
  for (night, at, kind) in far_flung {
    while tended.night() < night or not is_planting_time(tended.tick) { tended.step(:mown) }
    tended.plant(at, kind)
  }

  while tended.night() < 23 { tended.step(:mown) }
  late = copy tended.bats[55]
  expect late.activity is :homing

  run_nights(edit tended, 1)
  expect tended.bats[55].activity is :asleep
  expect tended.bats[55].lesson
      is some(:usual(flown) | :kept(flown, _) | :given_up(flown, _) | :bare_stop(flown))
    and late.flight.meters < flown.meters < late.flight.meters + 200
}

test "a bat drops an extra stop that was bare, on a night when its old stops did better" {
  set_time_limit(2m)
  earlier = handed_over(0, until: 1).now.pasture.bats[4].memory
  expect earlier.record == Yield { fruits: 1, meters: 2325 }

  flier = handed_over(0, until: 2).now.pasture.bats[4]
  expect flier.change is some(:add(_)) and flier.flight.meters == 2315
  expect flier.memory == earlier
}
