// One bat's night: it leaves its cave at dusk, goes over its round until dawn, and flies home.
import random { Rng }
import shading { Vec2, direction, noise, vec2 }
import ./calendar
import ./changes { Change }
import ./flight { Flight, meters_per_tick }
import ./land { Side, Spot }
import ./memory { Lesson, Memory, Round, Yield }
import ./woods { Woods }

const meals_per_visit = 3
const ticks_per_meal = 10

// Each `place` is a place in tonight's round, and `until` and `since` are ticks.
pub type Activity =
  | asleep
  | waking(until: Int)
  | flying(place: Size)
  | feeding(place: Size, since: Int)
  | homing

// `change` is the last one that it tried, and `lesson` is what came of its last night. `eaten` is
// what each stop has given tonight, and `usually_eaten` is the same for its kept round.
pub type Bat {
  pub readonly id: Size,
  pub readonly home: Side,
  pub readonly memory: Memory,
  pub readonly flight: Flight,
  pub readonly activity: Activity = :asleep,
  pub readonly change: Change? = none,
  pub readonly lesson: Lesson? = none,
  eaten: List<Size> = [],
  usually_eaten: List<Size> = [],
  visits: Int = 0,
  dawn: Int = 0,
}
  claim every method { learns_fairly(old self, self) }
  // A bat never takes up a tree where it went hungry.
  claim every method {
    every place, stop in @memory.kept {
      (old @memory.kept).has(stop) or (@eaten.get(place) is some(fruits) and fruits > 0)
    }
  }
  // No trial goes unjudged, and the yield that one has to beat is that of the bat's last flight.
  claim if @memory.trial is not none {
    @activity is not :asleep and @lesson is some(:usual(_) | :kept(_, _))
  }
  claim if @lesson is some(:usual(latest) | :kept(latest, _)) { @memory.record == latest }
  // The change that its card tells of is the one that it's trying.
  claim if @memory.trial is some(tried) {
    @change is some(named) and changes.differs_only_by(named, @memory.kept, tried)
  }
  claim @activity is :asleep or @eaten.size == @memory.tonight().size
  // It has landed at every stop before it heads home, so no round is judged on just a part.
  claim match @activity {
    :asleep => true
    :waking(_) => @visits == 0
    :flying(place) => @visits == place or @visits >= @memory.tonight().size
    :feeding(place, _) => @visits == place + 1 or @visits > @memory.tonight().size
    :homing => @visits >= @memory.tonight().size
  }

// A bat's round, and the yield that it remembers, change only as it gets home. It then keeps the
// round that it flew, unless that was a trial which gave no more fruit for each meter, or whose new
// stop gave nothing.
pub spec fn learns_fairly(was: Bat, now: Bat) -> Bool {
  (fruits, meters) = (now.eaten.sum(), now.flight.meters)
  has_come_home = was.activity is :homing and now.activity is :asleep
  has_lost = was.memory.trial is not none
    and was.memory.record is some(usual)
    and (fruits * usual.meters <= usual.fruits * meters or has_bare_new_stop(was))
  if has_come_home and not has_lost {
    now.memory.kept == was.memory.tonight()
      and now.memory.record is some(noted)
      and noted.fruits == fruits
      and noted.meters == meters
  } else {
    now.memory.kept == was.memory.kept and now.memory.record == was.memory.record
  }
}

// A stop of tonight's round that isn't on the kept one has given no fruit, on any visit.
spec fn has_bare_new_stop(flier: Bat) -> Bool {
  any place, stop in flier.memory.tonight() {
    not flier.memory.kept.has(stop) and flier.eaten.get(place) == 0
  }
}

pub fn Bat.new(id: Size, home: Side, round: Round) -> Bat {
  claim result.id == id and result.home == home and result.activity is :asleep
  claim result.memory.kept == round and result.memory.record is none

  Bat { id, home, memory: Memory(round), flight: Flight(land.roost(home).point(), 0) }
}

pub fn Bat.is_out(self) -> Bool { @activity is not :asleep | :waking(_) }

pub fn Bat.is_airborne(self) -> Bool { @activity is :flying(_) | :homing }

// Dusk. After a change that failed, a bat flies its old round once more before it tries another, so
// the yield that a trial has to beat is always that of its last flight.
pub fn Bat.wake(edit self, forest: Woods, now: Size, edit rng: Rng) {
  // A bat that's still out finishes its flight, and then sleeps until the next dusk.
  claim if old @activity is :asleep { @activity is :waking(_) } else { identical(self, old self) }
  claim @lesson == old @lesson

  // Each flight starts at the bat's own cave, with its fruits and meters counted from nothing.
  claim if old @activity is :asleep {
    identical(@flight.at, land.roost(@home).point()) and @eaten.sum() == 0 and @flight.meters == 0
  }

  // It has really smelled any new stop that it's trying.
  claim if old @activity is :asleep
      and @memory.trial is not none
      and @change is some(:add(tree) | :trade(_, tree)) {
    changes.is_tempting(tree, @memory.kept, forest)
  }

  if @activity is not :asleep { return }
  roost = land.roost(@home)
  if @lesson is some(:usual(_) | :kept(_, _))
      and changes.propose(@memory.kept, @usually_eaten, roost, forest, edit rng)
        is some((change, round)) {
    @change = change
    @memory.try_out(round)
  }

  @flight = Flight(roost.point(), F32(rng.float()) * 6.28)
  (@eaten, @visits) = (List.filled(@memory.tonight().size, 0), 0)
  @dawn = now + calendar.dark_ticks
  @activity = :waking(now + rng.below(70))
}

pub fn Bat.step(edit self, edit forest: Woods, now: Size) {
  // It takes its stops in order, feeds only where it has landed, and sleeps only at its cave.
  spec round = old @memory.tonight()
  claim @activity == old @activity or match old @activity {
    :asleep => false
    :waking(_) => @activity == :flying(0)
    :flying(place) =>
      @activity == :feeding(place, now) and @flight.is_at(@perch(forest.trees[round[place]].at))
    :feeding(place, _) =>
      @activity is :homing or (@activity is :flying(next) and next == (place + 1) % round.size)
    :homing => @activity is :asleep and @flight.is_at(@perch(land.roost(@home)))
  }

  // It gets one seed at most, with fruit from the tree that it's in, and the wait starts now.
  claim forest.trees == old forest.trees and forest.guts.size == old forest.guts.size
  claim every carrier, gut in forest.guts {
    gut == (old forest.guts)[carrier]
      or (carrier == @id
        and old @activity is :feeding(place, _)
        and forest.ripe[round[place]] < (old forest.ripe)[round[place]]
        and gut.dropped == (old forest.guts)[carrier].dropped
        and gut.seeds.last() is some(seed)
        and gut.seeds == (old forest.guts)[carrier].seeds + [seed]
        and seed.parent == round[place]
        and seed.due == now + seed.fruit.gut_ticks)
  }

  // It flies one round for the whole night, and its lesson is what that yielded.
  claim if @activity is not :asleep { @memory == old @memory }
  claim if old @activity is :homing and @activity is :asleep {
    @lesson is some(:usual(latest) | :kept(latest, _) | :given_up(latest, _) | :bare_stop(latest))
      and latest.fruits == @eaten.sum()
      and latest.meters == @flight.meters
      and (@lesson is some(:bare_stop(_))) == has_bare_new_stop(old self)
  } else {
    @lesson == old @lesson
  }

  // It counts just the fruits that have left the trees, each for the stop that gave it, and the
  // meters of each tick in the air.
  claim @eaten.sum() - old @eaten.sum() == old forest.ripe.sum() - forest.ripe.sum()
  claim @eaten.size == old @eaten.size and every place, fruits in @eaten {
    fruits == (old @eaten)[place]
      or fruits - (old @eaten)[place] == (old forest.ripe)[round[place]] - forest.ripe[round[place]]
  }

  claim if old @activity is :flying(_) | :homing {
    @flight.meters == old @flight.meters + meters_per_tick
  } else {
    identical(@flight, old @flight)
  }

  match @activity {
    :asleep => {}
    :waking(until) => if now >= until { @activity = :flying(0) }
    :flying(place) => if @head_for(forest.trees[@memory.tonight()[place]].at) {
      @visits += 1
      @activity = :feeding(place, now)
    }
    :feeding(place, since) => @feed(place, now - since, edit forest, now)
    :homing => if @head_for(land.roost(@home)) { @settle() }
  }
}

// Each bat has its own side of a tree to land on.
fn Bat.perch(self, spot: Spot) -> Vec2 { spot.point() + direction(F32(@id) * 2.4) * 8 }

// Each bat has its own way of weaving.
fn Bat.head_for(edit self, spot: Spot) -> Bool {
  swerve = noise(vec2(F32(@flight.meters) * 0.012, F32((@id * 7 + @dawn) % 997))) - 0.5
  @flight.head_for(@perch(spot), swerve * 0.6)
}

// It takes one meal after another, until it has had its fill or the tree is bare.
fn Bat.feed(edit self, place: Size, ticks_here: Int, edit forest: Woods, now: Size) {
  proved require @activity is :feeding(here, _) and here == place

  if ticks_here % ticks_per_meal != 0 { return }
  meal = forest.feed(@id, @memory.tonight()[place], now)
  @eaten[place] += meal
  if meal < woods.largest_meal or ticks_here == meals_per_visit * ticks_per_meal {
    @move_on(place, forest, now)
  }
}

// A bat always goes round once. After that it goes on for as long as it can be home by dawn.
fn Bat.move_on(edit self, place: Size, forest: Woods, now: Size) {
  proved require @activity is :feeding(here, _) and here == place

  round = @memory.tonight()
  next = (place + 1) % round.size
  stop = forest.trees[round[next]].at
  meters = Spot.under(@flight.at).distance(stop) + stop.distance(land.roost(@home))
  has_time = meters < F64((@dawn - now) * meters_per_tick)
  @activity = if @visits < round.size or has_time { :flying(next) } else { :homing }
}

fn Bat.settle(edit self) {
  proved require @activity is :homing

  lesson = @memory.learn(Yield { fruits: u32(@eaten.sum()), meters: @flight.meters }, @eaten)
  if lesson is :usual(_) | :kept(_, _) { @usually_eaten = @eaten }
  (@lesson, @activity) = (lesson, :asleep)
}
