// Picks out the tree that the visitor is asking about, with its family.
import shading { Rgb, Vec2, fract, white }
import ../rules/family
import ../rules/world { World }
import ./colors
import ./crowns { Crown }
import ./glows { Glows }

pub type Subject = tree(Size)

// The trees that stay bright while the rest of the land is dimmed.
pub fn Subject.trees(self, shown: World) -> List<Size> {
  match self {
    :tree(id) =>
      family.ancestors(shown.woods.trees, id) + family.descendants(shown.woods.trees, id) + [id]
  }
}

pub fn Subject.add_to(self, edit lights: Glows, shown: World, seconds: F32) {
  match self {
    :tree(id) => {
      add_family(edit lights, shown, @trees(shown), seconds)
      crown = Crown(id, shown.woods.trees[id], shown.tick)
      lights.ring(crown.at, crown.radius + 8, white)
    }
  }
}

fn add_family(edit lights: Glows, shown: World, members: [Size], seconds: F32) {
  trees = shown.woods.trees
  for id in members {
    parent = family.parent_of(trees[id]) else continue
    color = colors.of_fruit(trees[id].fruit) * 0.35
    add_thread(
      edit lights,
      trees[parent].at.point(),
      trees[id].at.point(),
      color,
      seconds + F32(id) * 0.37,
    )
  }
}

// A line with a spark that runs along it, to show which way it goes.
fn add_thread(edit lights: Glows, from: Vec2, to: Vec2, color: Rgb, seconds: F32) {
  lights.line(from, to, 0.5, color)
  lights.spark(from.mix(to, fract(seconds * 0.5)), 1.6, color * 3)
}
