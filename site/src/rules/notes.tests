import ./calendar
import ./helpers/checking { is_same, takes_root }
import ./helpers/playing { hers_until_year_five, play_until }

fn saplings_left(played: Notes) -> Int {
  pasture = played.current.now.pasture
  pasture.woods.saplings_left(pasture.night())
}

test "going back gives the very pasture that there was before each sapling" {
  set_time_limit(2m)
  var played = Notes(Try(3)), moments = List<Try>()
  for (ticks, x) in [(0, 430), (0, 670), (840, 930), (1001, 1180)] {
    for _ in 0..ticks { _ = played.play() }
    moments.push(played.current)
    played.plant(Spot { x: i16(x), y: 500 }, :fig)
  }

  _ = play_until(edit played, 6)
  for place, moment in moments {
    expect is_same(played.current.back_at(:before(Size(place))), moment)
  }

  expect is_same(played.current.back_at(:start), Try(3))
}

test "after going back and leaving it to her, she grows the same forest, with the same news" {
  set_time_limit(2m)
  var played = hers_until_year_five()
  place = each(2, 8)
  played.go_back(:before(place), :current)
  expect not played.current.is_left_to_her
  played.leave_to_her(true)

  // Bats had crossed before the last sapling was planted.
  expect play_until(edit played, 32)
    == if place == 2 { [:crossed, :joined, :half_shaded] } else { [:joined, :half_shaded] }
  expect is_same(played.earlier, played.current) and played.marks().is_empty()
}

test "two saplings are compared with nine, whichever try is the longer or is kept" {
  set_time_limit(2m)
  var played = hers_until_year_five()
  nine = copy played.current
  expect played.comparison() is none

  played.go_back(:before(2), :current)
  found = played.current.now.latest_survey()
  expect (found.shaded_percent, found.gap, saplings_left(played)) == (2, 655, 4)
  expect played.marks() == nine.plantings[2..]
  _ = play_until(edit played, 48)
  two = copy played.current
  expect played.comparison() == Comparison { night: 32, current: 11, earlier: 53 }
  expect two.now.night_of(:joined) is none

  played.switch()
  expect is_same(played.current, nine) and is_same(played.earlier, two)
  played.go_back(:before(8), :earlier)
  expect is_same(played.earlier, two) and saplings_left(played) == 1
  expect played.comparison() == Comparison { night: 24, current: 41, earlier: 10 }
}

test "an unplanted pasture can go back to its start too, and the try that's left is kept" {
  var played = Notes(Try(2))
  _ = play_until(edit played, 1)
  played.go_back(:start, each(Keep.all))
  expect is_same(played.current, Try(2)) and played.earlier?.tick() == calendar.ticks_per_night
}

test "a sapling of any kind hides just the mark whose ground it takes up" {
  var played = Notes(Try(1))
  for x in [430, 670] { played.plant(Spot { x: i16(x), y: 500 }, :fig) }
  expect played.marks().is_empty()

  played.go_back(:start, :current)
  (x, mark_count) = each((430, 1), (453, 1), (454, 2))
  played.plant(Spot { x: i16(x), y: 500 }, :guava)
  expect played.marks().size == mark_count and played.marks().last()?.at.x == 670
}

test "a hollow mark has no glade" {
  set_time_limit(2m)
  var played = Notes(Try.opening(1))
  _ = play_until(edit played, 40)
  played.go_back(:start, :current)
  expect played.marks().size == 9
  for mark in played.marks() {
    near = Spot { x: mark.at.x - 30, y: mark.at.y }
    expect takes_root(played.current.now.pasture.woods, near)
  }
}
