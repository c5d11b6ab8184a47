// Picks out what the visitor is asking about: a tree with its family, or a bat with its round.
import shading { Rgb, Vec2, fract, rgb, white }
import ../rules/bat { Bat }
import ../rules/family
import ../rules/memory { Round }
import ../rules/world { World }
import ./colors
import ./crowns { Crown }
import ./glows { Glows }
import ./seeds

pub type Subject = tree(Size) | bat(Size)

const trial_color: Rgb = rgb(1, 0.62, 0.15)

// The trees that stay bright while the rest of the land is dimmed. They're drawn over all the
// others, in this order, and a tap goes by it too.
pub fn Subject.trees(self, shown: World) -> List<Size> {
  match self {
    :bat(id) => shown.bats[id].memory.tonight()
    :tree(id) =>
      family.ancestors(shown.woods.trees, id) + family.descendants(shown.woods.trees, id) + [id]
  }
}

// The middle and the radius of the ring that's drawn around it.
pub fn Subject.ring(self, shown: World) -> (Vec2, F32) {
  match self {
    :bat(id) => (shown.bats[id].flight.at, 23)
    :tree(id) => {
      crown = Crown(id, shown.woods.trees[id], shown.tick)
      (crown.at, crown.radius + 8)
    }
  }
}

pub fn Subject.add_to(self, edit lights: Glows, shown: World, seconds: F32) {
  match self {
    :bat(id) => add_bat(edit lights, shown, shown.bats[id], seconds)
    :tree(_) => add_family(edit lights, shown, @trees(shown), seconds)
  }

  (center, radius) = @ring(shown)
  lights.ring(center, radius, if self is :bat(_) { white * 0.6 } else { white })
}

// The legs that the bat is trying out are gold, and those that it's leaving out tonight are faint.
fn add_bat(edit lights: Glows, shown: World, flier: Bat, seconds: F32) {
  usual = legs_of(flier.memory.kept, shown)
  for (from, to) in usual { lights.line(from, to, 0.2, white * 0.06) }
  for leg in legs_of(flier.memory.tonight(), shown) {
    add_thread(
      edit lights,
      leg.0,
      leg.1,
      if usual.has(leg) { white * 0.4 } else { trial_color },
      seconds,
    )
  }

  seeds.add_carried(edit lights, shown, flier)
}

// Every bat's round, so faintly that only the flyways which many share stand out.
pub fn add_all_rounds(edit lights: Glows, shown: World) {
  for flier in shown.bats {
    color = if flier.home == :west { rgb(0.16, 0.09, 0.025) } else { rgb(0.035, 0.1, 0.19) }
    for (from, to) in legs_of(flier.memory.kept, shown) { lights.line(from, to, 0.3, color) }
  }
}

fn legs_of(round: Round, shown: World) -> List<(Vec2, Vec2)> {
  points = round.map(stop => shown.woods.trees[stop].at.point())
  List.filled_by(points.size, place => (points[place], points[(place + 1) % points.size]))
}

fn add_family(edit lights: Glows, shown: World, members: [Size], seconds: F32) {
  trees = shown.woods.trees
  for id in members {
    parent = family.parent_of(trees[id]) else continue
    color = colors.of_fruit(trees[id].fruit) * 0.35
    add_thread(
      edit lights,
      trees[parent].at.point(),
      trees[id].at.point(),
      color,
      seconds + F32(id) * 0.37,
    )
  }
}

// A line with a spark that runs along it, to show which way it goes.
fn add_thread(edit lights: Glows, from: Vec2, to: Vec2, color: Rgb, seconds: F32) {
  lights.line(from, to, 0.5, color)
  lights.spark(from.mix(to, fract(seconds * 0.5)), 1.6, color * 3)
}
