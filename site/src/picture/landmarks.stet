// The two caves that the bats roost in, and the restorer's hut.
import shading { Quad, Rgba, Vec2, abs, black, noise, rgb, sign, sin, smoothstep, vec2 }
import ../rules/land
import ./sky { Sky }

pub data Landmark { at: Vec2, is_cave: Bool }

pub fn all() -> List<Landmark> {
  [
    Landmark { at: land.roost(:west).point(), is_cave: true },
    Landmark { at: land.roost(:east).point(), is_cave: true },
    Landmark { at: land.hut.point(), is_cave: false },
  ]
}

pub fn Landmark.quad(self) -> Quad { Quad.square(@at, 60) }

pub fn Landmark.color_at(self, at: Vec2, light: Sky) -> Rgba {
  if @is_cave { cave(at, @at, light) } else { hut(at - @at, light) }
}

// A black hole in a rim of limestone.
fn cave(at: Vec2, center: Vec2, light: Sky) -> Rgba {
  reach = (at - center).length() + (crags(at) - 0.5) * 22
  facing =
    (at - center).normalize_or_zero().dot(light.toward_light) * (smoothstep(22, 34, reach) * 2 - 1)
  exposure = 0.5 + facing * 0.3 + (crags(at) - crags(at + light.toward_light * 2)) * 3
  stone = light.lit(rgb(0.26, 0.25, 0.23), max(exposure, 0)) * smoothstep(13, 27, reach).powi(2)
  stone.with_alpha(light.coverage(reach - 43))
}

fn crags(at: Vec2) -> F32 {
  noise(at * 0.08) * 0.7 + noise(at.rotate(vec2(0.2, 0.13))) * 0.3
}

// The hut stands at this slant, as a cosine and a sine.
const hut_turn: Vec2 = vec2(0.94, 0.34)

fn from_eaves(offset: Vec2) -> Vec2 { offset.rotate(hut_turn).abs() - vec2(25, 16) }

// A hipped roof of tiles, and its shadow.
fn hut(offset: Vec2, light: Sky) -> Rgba {
  (on_roof, eaves) = (offset.rotate(hut_turn), from_eaves(offset))
  is_end = eaves.x > eaves.y
  downhill = if is_end { vec2(sign(on_roof.x), 0) } else { vec2(0, sign(on_roof.y)) }
  tiles = 0.75 + abs(sin(on_roof.cross(downhill) * 0.9)) * 0.35
  roof = light.lit(
    rgb(0.5, 0.19, 0.09) * tiles,
    0.55 + downhill.dot(light.toward_light.rotate(hut_turn)) * 0.45,
  )

  cast = from_eaves(offset + light.toward_light * 8)
  cover = light.coverage(max(eaves.x, eaves.y))
  black.mix(roof, cover).with_alpha(max(cover, smoothstep(5, -3, max(cast.x, cast.y)) * 0.6))
}
