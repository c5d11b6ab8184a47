// The trees, as they look from above.
import math { tau }
import shading {
  Quad, Rgb, Rgba, Vec2, abs, cos, direction, fract, noise, random, rgb, saturate, sin, smoothstep,
  sqrt, vec2, white,
}
import ../rules/calendar
import ../rules/fruit { Fruit }
import ../rules/growth
import ../rules/woods { Tree }
import ./colors
import ./scatter { Strewn }
import ./sky { Sky }

// `turn` is an angle that's different for each tree, so that no two look alike.
pub data Crown { at: Vec2, radius: F32, color: Rgb, kind: Fruit, turn: F32 }

pub fn by_id(trees: [Tree], tick: Size) -> List<Crown> {
  List.filled_by(trees.size, id => Crown(id, trees[id], tick))
}

// Tall trees are drawn over small ones. The drawing and a tap both go by this.
fn Crown.layer(self) -> F32 { @radius }

// Every tree's crown, in the order that they're drawn. Within a layer, a newer lies over an older.
pub fn of_trees(trees: [Tree], tick: Size) -> List<Crown> {
  by_id(trees, tick).sorted_by(crown => crown.layer())
}

// The one of these ids that of_trees puts last, which is the one that a tap picks.
pub fn on_top(among: [Size], all: [Crown]) -> Size? {
  try among.max_by(id => (all[id].layer(), id))
}

pub fn Crown.new(id: Int, tree: Tree, tick: Size) -> Crown {
  tonight = F32(calendar.since_dusk(tick)) / calendar.ticks_per_night
  maturity =
    (F32(growth.age_of(tree, calendar.night_at(tick))) + tonight) / F32(tree.fruit.nights_to_bear)
  own_color = colors.of_fruit(tree.fruit)
  (full_radius, color) = match tree.origin {
    :old_growth => (24 + random(id) * 11, rgb(0.05, 0.3, 0.11).mix(own_color, 0.07))
    :planted => (F32(36), own_color)
    :wild(_, _) =>
      (21 + random(id) * 10, rgb(0.1, 0.3, 0.1).mix(own_color, 0.72 + random(id + 7000) * 0.28))
  }

  Crown {
    at: tree.at.point(),
    radius: full_radius * (1 - 0.87 * (maturity * -1.5).exp()),
    color: color * (0.75 + random(id + 9000) * 0.35),
    kind: tree.fruit,
    turn: random(id + 5000) * tau,
  }
}

// How far from the trunk its leaves can sway.
fn Crown.spread(self) -> F32 { @radius * 1.15 }

pub fn Crown.quad(self) -> Quad { Quad.square(@at, @spread()) }

pub fn Crown.covers(self, point: Vec2) -> Bool { (point - @at).length() <= @spread() }

// Each fruit has its own twig, so the others stay put when one is eaten.
pub fn Crown.place_of_fruit(self, number: Int) -> Vec2 {
  reach = @radius * 0.8 * sqrt(fract(F32(number) * 0.29 + @turn))
  @at + direction(F32(number) * golden_angle + @turn) * reach
}

// What's seen at a point of a crown. `outside` is how far that is beyond the leaves, in radii.
data Foliage { outside: F32, exposure: F32 }

pub fn Crown.color_at(self, at: Vec2, light: Sky) -> Rgba? {
  sway = vec2(sin(light.seconds * 1.3 - @at.x * 0.012 + @turn * 0.2) * 0.03, 0)
  offset = (at - @at) / @radius + sway
  if offset.length() > 1.12 { return none }

  foliage = match @kind {
    :palm => fronds(offset, @turn, light.toward_light)
    :cecropia => rosettes(offset, @turn, light.toward_light)
    else => boughs(offset, @turn, light.toward_light)
  }

  // The tips of the boughs have the tree's color, and its depths are green. Moonlight would turn
  // them all blue, so the tips give off a little light of their own.
  leaf = rgb(0.02, 0.1, 0.05).mix(@color, smoothstep(0.1, 1.05, foliage.exposure))
  lit = light.lit(leaf, foliage.exposure) * 0.7 + leaf * (foliage.exposure * light.night * 0.14)
  lit.with_alpha(light.coverage(foliage.outside * @radius))
}

pub fn Crown.has_leaves_at(self, point: Vec2, light: Sky) -> Bool {
  @covers(point) and @color_at(point, light) is some(color) and color.a > 0.5
}

// Turning by this angle each time spreads things evenly over a disc.
const golden_angle: F32 = 2.4

// Round, leafy boughs, each lying over those that are farther out.
fn boughs(offset: Vec2, turn: F32, toward_light: Vec2) -> Foliage {
  leaves = noise(offset.rotate(direction(turn)) * 9 + turn * 5) - 0.5
  var seen = Foliage { outside: 1, exposure: 0 }
  for k in 0..13 {
    reach = sqrt(1 - F32(k) / 12.5) * 0.68
    from_bough = offset - direction(F32(k) * golden_angle + turn) * reach
    outside = from_bough.length() - 0.3 - fract(F32(k) * 0.37 + turn) * 0.1 + leaves * 0.11
    exposure =
      0.78 - reach * 0.42 + (from_bough * 1.15 + offset * 0.25).dot(toward_light) + leaves * 0.35
    seen.exposure = shading.mix(seen.exposure, max(exposure, 0), smoothstep(0.04, -0.03, outside))
    seen.outside = min(seen.outside, outside)
  }

  bright_leaves = Strewn(offset.rotate(vec2(5, 2)) + turn).leaf()
    + Strewn(offset.rotate(vec2(3, -6)) + turn).leaf()
  Foliage { ..seen, exposure: seen.exposure * (0.92 + bright_leaves * 0.24) }
}

// Two rings of feathery fronds, of which the upper is the shorter.
fn fronds(offset: Vec2, turn: F32, toward_light: Vec2) -> Foliage {
  (reach, angle) = (offset.length(), offset.y.atan2(offset.x + 0.0001) + turn)
  var seen = Foliage { outside: 1, exposure: 0 }
  for ring in 0..2 {
    along = reach / (1.1 - F32(ring) * 0.3)
    from_rib = (fract(angle / tau * 7 + F32(ring) * 0.5 + reach * reach * 0.2) - 0.5) * reach
    leaflets = sin(reach * 42 - abs(from_rib) * 50) * 0.025
    outside = abs(from_rib) - (1 - along.powi(4)) * 0.19 + leaflets
    exposure =
      0.15 + F32(ring) * 0.35 + along * 0.3 + from_rib * 1.2 + offset.dot(toward_light) * 0.3
    seen.exposure = shading.mix(seen.exposure, max(exposure, 0), smoothstep(0.04, -0.02, outside))
    seen.outside = min(seen.outside, outside)
  }

  seen
}

// A few great leaves like open hands.
fn rosettes(offset: Vec2, turn: F32, toward_light: Vec2) -> Foliage {
  var seen = Foliage { outside: 1, exposure: 0 }
  for k in 0..8 {
    reach = sqrt(1 - F32(k) / 7.1) * 0.68
    from_stalk = offset - direction(F32(k) * golden_angle + turn) * reach
    lobe = abs(cos(from_stalk.y.atan2(from_stalk.x + 0.0001) * 3.5 + F32(k)))
    outside = from_stalk.length() - 0.24 - lobe * 0.17
    exposure =
      0.45 - reach * 0.45 + lobe * 0.4 + (from_stalk * 0.6 + offset * 0.2).dot(toward_light)
    seen.exposure = shading.mix(seen.exposure, max(exposure, 0), smoothstep(0.04, -0.02, outside))
    seen.outside = min(seen.outside, outside)
  }

  seen
}

pub fn Crown.shadow_quad(self, light: Sky) -> Quad {
  Quad.square(@at - light.toward_light * (@radius * 0.5), @radius * 1.25)
}

// The color to multiply the ground by, at this place in a shadow's quad.
pub fn shadow_at(uv: Vec2) -> Rgba {
  white.mix(rgb(0.3, 0.36, 0.52), smoothstep(0.5, 0.27, (uv - 0.5).length())).opaque()
}

pub fn Crown.undergrowth_quad(self) -> Quad { Quad.square(@at, @radius * 3.6) }

// The tree's color, scaled by how much undergrowth it shelters at this place in that quad.
pub fn Crown.undergrowth_at(self, uv: Vec2) -> Rgba {
  @color.opaque() * saturate(1 - (uv - 0.5).length() * 2).powi(2)
}
