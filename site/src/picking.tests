import shading { Vec2, vec2 }
import ./rules/tries { Try }
import ./picture/sky { Sky }
import ./rules/calendar

test "a tap on the outer leaves of her mango picks it" {
  opened = Try.opening(1).now.pasture
  expect subject_at(opened, Spot { x: 450, y: 444 }, false) is some(:tree(id))
    and opened.woods.trees[id].at == Spot { x: 450, y: 470 }
}

fn after_nights(nights: Int) -> World {
  var shown = Try.opening(1).now.pasture
  for _ in 0..nights * calendar.ticks_per_night { shown.step() }
  shown
}

fn spots_around(center: Vec2, meters: Int) -> List<Spot> {
  var spots = List<Spot>()
  for y in -meters..=meters by 2 {
    for x in -meters..=meters by 2 { spots.push(Spot.under(center + vec2(F32(x), F32(y)))) }
  }

  spots
}

// These two ask the shaders where things are, since that's what a visitor aims at.
test "wherever leaves are drawn, a tap picks a tree that's there" {
  set_time_limit(2m)
  shown = after_nights(each(0, 20))
  light = Sky(shown.tick, 0, 1, 0.2)
  for id, tree in shown.woods.trees {
    expect subject_at(shown, tree.at, false) == :tree(id)

    crown = Crown(id, tree, shown.tick)
    leafy =
      spots_around(crown.at, 50).filter(at => (crown.color_at(at.point(), light)?.a else 0) > 0.5)
    expect not leafy.is_empty()
    for at in leafy {
      expect subject_at(shown, at, false) is some(:tree(found))
        and shown.woods.trees[found].at.squared_distance(at) <= tree.at.squared_distance(at)
    }
  }
}

test "wherever a flying bat is drawn in a pause, a tap picks it or one that's nearer" {
  set_time_limit(2m)
  shown = after_nights(each(0, 20))
  light = Sky(shown.tick, 0, 1, 0.2)
  for flier in shown.bats.filter(other => other.is_airborne()) {
    pose = Pose(flier, shown.tick)
    quad = pose.quad()
    furry = spots_around(pose.at, 24).filter(at => {
      offset = at.point() - quad.center
      across = offset.dot(quad.across) / quad.across.length_squared()
      down = offset.dot(quad.down) / quad.down.length_squared()
      pose.color_at(vec2(across, down) / 2 + 0.5, light).a > 0.5
    })

    expect not furry.is_empty()
    for at in furry {
      expect subject_at(shown, at, true) is some(:bat(found))
        and (shown.bats[found].flight.at - at.point()).length()
          <= (pose.at - at.point()).length() + 2
    }
  }
}

test "the grass just beyond a crown is still there to plant" {
  expect subject_at(Try.opening(1).now.pasture, Spot { x: 450, y: 428 }, each(true, false)) is none
}

test "the youngest bat is followed if it's the only one that's trying a change" {
  bats = Try.opening(1).now.pasture.bats
  (settled, trying) = (
    bats.filter(flier => flier.memory.trial is none),
    bats.filter(flier => flier.memory.trial is not none),
  )
  expect next_bat(settled + trying[..1], none) == settled.size
}
