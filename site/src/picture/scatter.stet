// Strews small things, such as leaves and tussocks, with one in each square of a grid.
import shading { Vec2, floor, noise, vec2 }

// `offset` is a point's place from the thing in its square, and `luck` is that thing's own number
// from 0 to 1. A thing that reaches no more than 0.35 from its center stays inside the square.
pub data Strewn { offset: Vec2, luck: F32 }

pub fn Strewn.new(point: Vec2) -> Strewn {
  corner = point.map(floor)
  center = corner + vec2(noise(corner + 17), noise(corner + 41)) * 0.3 + 0.35
  Strewn { offset: point - center, luck: noise(corner) }
}

// How much of this point is covered by a pointed leaf that lies at some angle.
pub fn Strewn.leaf(self) -> F32 {
  on_leaf = @offset.rotate(shading.direction(@luck * 20))
  shading.smoothstep(0.04, -0.04, on_leaf.y.abs() + on_leaf.x * on_leaf.x * 1.5 - 0.19)
}
