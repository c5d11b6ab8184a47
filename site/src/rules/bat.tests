import random
import ./fruit { Fruit }

// Four figs east of the west cave, and a bat whose round is the first three, from the last.
fn bat_among_figs() -> (Bat, Woods) {
  spots = [(200, 500), (300, 600), (220, 700), (450, 600)]
  var forest = Woods(spots.map(((x, y)) => (Spot { x: i16(x), y: i16(y) }, :fig)))
  (Bat(forest.add_bat(), :west, [2, 1, 0]), forest)
}

// Flies one night, in which each tree starts with these fruits. Returns the trees that it landed
// in.
fn fly_night(edit bat: Bat, edit forest: Woods, night: Size, fruits: [Size]) -> List<Size> {
  for tree, count in fruits { forest.set_ripe(tree, count) }

  dusk = Size(night * calendar.ticks_per_night)
  var rng = random.new(night), landings = List<Size>()
  bat.wake(forest, dusk, edit rng)
  for tick in 0..calendar.ticks_per_night {
    was_airborne = bat.is_airborne()
    bat.step(edit forest, Size(dusk + tick))
    if was_airborne and bat.activity is :feeding(_, _) {
      under = forest.trees.find_where(tree => tree.at.is_within(17, Spot.under(bat.flight.at)))
      landings.push(under else panic("it's feeding in the air"))
    }
  }

  landings
}

test "a bat visits its stops in order, over and over, and is home by morning" {
  var (bat, forest) = bat_among_figs()
  landings = fly_night(edit bat, edit forest, 0, [1, 2, 3, 50])
  expect landings[..7] == [2, 1, 0, 2, 1, 0, 2]
  expect not bat.is_out() and Spot.under(bat.flight.at).is_within(17, land.roost(:west))
  expect bat.lesson == :usual(Yield { fruits: 6, meters: bat.flight.meters })
}

test "a bat takes at most twelve fruits a visit" {
  var (bat, forest) = bat_among_figs()
  landings = fly_night(edit bat, edit forest, 0, [500, 500, 500, 0])
  expect forest.ripe.sum() == 1500 - 12 * landings.size
}

test "a bat remembers what each stop of its kept round gave, whatever it has tried since" {
  var (bat, forest) = bat_among_figs()
  fruits: List<Size> = [1, 2, 3, 4]
  for night in 0..20 {
    _ = fly_night(edit bat, edit forest, night, fruits)
    expect bat.usually_eaten == bat.memory.kept.map(tree => fruits[tree])
  }
}

test "a bat learns to visit a laden tree" {
  var (bat, forest) = bat_among_figs()
  for night in 0..6 { _ = fly_night(edit bat, edit forest, night, [1, 2, 3, 50]) }
  expect bat.memory.kept.has(3)
}

test "a bat that's still out at dusk finishes its flight, learns from it, and wakes a night later" {
  // The far tree is more than a night's flight there and back.
  var forest = Woods([(Spot { x: 200, y: 500 }, Fruit.fig), (Spot { x: 2600, y: 500 }, Fruit.fig)])
  var bat = Bat(forest.add_bat(), :west, [0, 1])
  expect fly_night(edit bat, edit forest, 0, [2, 3]) == [0, 1]
  expect bat.activity is :homing and bat.lesson is none

  expect fly_night(edit bat, edit forest, 1, [2, 3]).is_empty()
  expect bat.activity is :asleep and bat.flight.meters > 4900
  expect bat.lesson == :usual(Yield { fruits: 5, meters: bat.flight.meters })

  expect fly_night(edit bat, edit forest, 2, [2, 3]) == [0, 1]
}

// Dusk, for a bat that has flown its round once and is about to try the fourth fig, as an extra
// stop or in a trade.
fn trying_the_fourth_fig(is_trade: Bool) -> (Bat, Woods) {
  var (flown, forest) = bat_among_figs()
  _ = fly_night(edit flown, edit forest, 0, [1, 2, 3, 0])
  forest.set_ripe(3, 1)
  for seed in 0..100 {
    var bat = copy flown, rng = random.new(seed)
    bat.wake(forest, calendar.ticks_per_night, edit rng)
    if bat.memory.tonight().has(3) and (bat.change is some(:trade(_, _))) == is_trade {
      return (bat, forest)
    }
  }

  panic("it never thought of that change")
}

test "a bat whose new stop was bare at every visit flies its old round the next night" {
  var (bat, forest) = trying_the_fourth_fig(each(true, false))
  earlier = copy bat.memory.record
  landings = fly_night(edit bat, edit forest, 1, [50, 50, 50, 0])
  expect landings.count(tree => tree == 3) >= 2
  expect bat.lesson is some(:bare_stop(flown)) and flown.fruits > 50
  expect bat.memory.record == earlier and bat.usually_eaten == [3, 2, 1]

  expect fly_night(edit bat, edit forest, 2, [1, 2, 3, 50])[..6] == [2, 1, 0, 2, 1, 0]
  expect bat.lesson is some(:usual(_))
}

test "one fruit from the new stop is enough, at its first visit or its second" {
  var (bat, forest) = trying_the_fourth_fig(each(true, false))
  (fruitful_visit, tried) = (each(0, 1), copy bat.memory.tonight())
  for tree, count in [0, 0, 50, 0] { forest.set_ripe(tree, Size(count)) }

  var visits = 0
  for tick in calendar.ticks_per_night..2 * calendar.ticks_per_night {
    bat.step(edit forest, Size(tick))
    if bat.activity is :feeding(place, since) and since == tick and tried[place] == 3 {
      forest.set_ripe(3, if visits == fruitful_visit { 1 } else { 0 })
      visits += 1
    }
  }

  expect visits >= 2 and bat.lesson is some(:kept(_, _)) and bat.memory.kept == tried
}
