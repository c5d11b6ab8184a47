import math { tau }
import random { Rng }
import shading { direction, vec2 }
import ./rules/helpers/playing { run_nights }
import ./rules/tries { Try }

test "a tap on the outer leaves of her mango picks it" {
  opened = Try.opening(1).now.pasture
  expect subject_at(opened, vec2(450, 444), Outlook {}, false) is some(:tree(id))
    and opened.woods.trees[id].at == Spot { x: 450, y: 470 }
}

fn opening_after(nights: Int) -> World {
  var shown = Try.opening(1).now.pasture
  run_nights(edit shown, nights)
  shown
}

fn spots_around(center: Vec2, meters: Int) -> List<Spot> {
  var spots = List<Spot>()
  for y in -meters..=meters by 2 {
    for x in -meters..=meters by 2 { spots.push(Spot.under(center + vec2(F32(x), F32(y)))) }
  }

  spots
}

// A point that's on or about one of these trees.
fn point_among(trees: [Crown], edit rng: Rng) -> Vec2 {
  crown = trees[rng.below(trees.size)]
  crown.at + direction(F32(rng.float()) * tau) * (F32(rng.float()) * (crown.radius * 1.3 + 10))
}

// The crown that shows at a point, once these have been painted there in turn.
fn seen_at(point: Vec2, painted: [Crown], light: Sky) -> Crown? {
  var seen: Crown? = none
  for crown in painted {
    if (crown.color_at(point, light)?.a else 0) > 0.5 { seen = crown }
  }

  seen
}

// These three ask the shaders where things are, since that's what a visitor aims at.
test "wherever leaves show, a tap picks their tree, in any wind and whatever card is open" {
  set_time_limit(4m)
  shown = opening_after(each(0, 20, 45))
  trees = shown.woods.trees
  var rng = random.new(1), leafy = 0
  for round in 0..30 {
    subject: Subject? = match round % 3 {
      0 => none
      1 => :tree(rng.below(trees.size))
      else => :bat(rng.below(shown.bats.size))
    }

    outlook = Outlook { subject, seconds: rng.float() * 100.0 }
    light = Sky(shown.tick, F32(outlook.seconds), 1, 0.2)
    all = crowns.of_trees(trees, shown.tick)
    bright = (subject?.trees(shown) else []).map(id => Crown(id, trees[id], shown.tick))
    painted = all + bright
    for k in 0..400 {
      point = point_among(if k % 2 == 0 or subject is none { all } else { bright }, edit rng)
      seen = seen_at(point, painted, light) else continue
      picked = subject_at(shown, point, outlook, false)
      expect picked is some(:tree(id)) and trees[id].at.point() == seen.at
      leafy += 1
    }
  }

  expect leafy > 6000
}

test "in a gap between leaves, a tap picks the nearest trunk whose ground or crown it's in" {
  set_time_limit(2m)
  shown = opening_after(each(0, 20))
  (all, light) = (crowns.of_trees(shown.woods.trees, shown.tick), Sky(shown.tick, 0, 1, 0.2))
  var rng = random.new(1), gaps = 0
  for _ in 0..4000 {
    at = Spot.under(point_among(all, edit rng))
    if seen_at(at.point(), all, light) is not none { continue }
    nearest = all
      .filter(crown => Spot.under(crown.at).is_within(24, at) or crown.covers(at.point()))
      .map(crown => Spot.under(crown.at).squared_distance(at))
      .min()
    match subject_at(shown, at.point(), Outlook {}, false) {
      some(:tree(id)) => expect shown.woods.trees[id].at.squared_distance(at) == nearest
      else => expect nearest is none
    }

    if nearest is not none { gaps += 1 }
  }

  expect gaps > 200
}

test "wherever a flying bat is drawn in a pause, a tap picks it or one that's nearer" {
  set_time_limit(2m)
  shown = opening_after(each(0, 20))
  light = Sky(shown.tick, 0, 1, 0.2)
  for flier in shown.bats.filter(other => other.is_airborne()) {
    pose = Pose(flier, shown.tick)
    quad = pose.quad()
    furry = spots_around(pose.at, 24).filter(at => {
      offset = at.point() - quad.center
      across = offset.dot(quad.across) / quad.across.length_squared()
      down = offset.dot(quad.down) / quad.down.length_squared()
      pose.color_at(vec2(across, down) / 2 + 0.5, light).a > 0.5
    })

    expect not furry.is_empty()
    for at in furry {
      expect subject_at(shown, at.point(), Outlook {}, true) is some(:bat(found))
        and (shown.bats[found].flight.at - at.point()).length()
          <= (pose.at - at.point()).length() + 2
    }
  }
}

test "the grass just beyond a crown is still there to plant" {
  expect subject_at(Try.opening(1).now.pasture, vec2(450, 428), Outlook {}, each(true, false))
    is none
}

test "the youngest bat is followed if it's the only one that's trying a change" {
  bats = Try.opening(1).now.pasture.bats
  (settled, trying) = (
    bats.filter(flier => flier.memory.trial is none),
    bats.filter(flier => flier.memory.trial is not none),
  )
  expect next_bat(settled + trying[..1], none) == settled.size
}
