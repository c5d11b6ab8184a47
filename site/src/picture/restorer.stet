// The restorer, who walks among her saplings with a lantern. She's only for show.
import math
import shading { Quad, Rgb, Rgba, Vec2, direction, rgb, saturate, sin, smoothstep, vec2 }
import ../rules/changes
import ../rules/land
import ../rules/woods { Tree }
import ./glows { Glows }
import ./sky { Sky }

const meters_per_second: F32 = 45
const lamplight: Rgb = rgb(1, 0.55, 0.16)

// `goal` is a place in `saplings`, or one past their end for her hut.
pub data Restorer {
  at: Vec2 = land.hut.point() + vec2(30, -40),
  forward: Vec2 = vec2(0, -1),
  saplings: List<Vec2> = [],
  goal: Int = 0,
  seconds_since_planting: F32 = 0,
}

// None of these trees is new to her, so none sends out its scent.
pub fn Restorer.among(trees: [Tree]) -> Restorer {
  Restorer { saplings: saplings_of(trees), seconds_since_planting: 60 }
}

fn saplings_of(trees: [Tree]) -> List<Vec2> {
  trees.filter(woods.is_planted).map(tree => tree.at.point())
}

// She goes to the newest sapling first, and then back through the others and home.
pub fn Restorer.walk(edit self, trees: [Tree], seconds: F32) {
  known = @saplings.size
  @saplings = saplings_of(trees)
  @seconds_since_planting += seconds
  if @saplings.size > known { (@goal, @seconds_since_planting) = (@saplings.size - 1, 0) }

  way = (@saplings.get(@goal) else land.hut.point()) - @at
  if way.length() < 50 {
    @goal = (@goal - 1).floor_mod(@saplings.size + 1)
    return
  }

  @forward = way.normalize_or_zero()
  @at += @forward * min(meters_per_second * seconds, way.length() - 45)
}

fn Restorer.lantern(self) -> Vec2 { @at + @forward * 9 + @forward.perpendicular() * 8 }

// Each tree that she planted has a ring of small lamps, to tell it from the wild ones.
pub fn Restorer.add_lamps(self, edit lights: Glows) {
  lights.spark(@lantern(), 2.2, lamplight * 5)
  for sapling in @saplings {
    for k in 0..12 {
      lights.spark(sapling + direction(F32(k) * math.tau / 12) * 41, 1.2, lamplight * 2.2)
    }
  }
}

// A new sapling sends out rings of scent, as far as a bat could smell it from.
pub fn Restorer.add_scent(self, edit lights: Glows) {
  newest = @saplings.last() else return
  for k in 0..3 {
    spread = @seconds_since_planting * 0.5 - F32(k) * 0.16
    if 0 < spread < 1 {
      lights.ring(newest, spread.sqrt() * changes.scent_range, lamplight * (1 - spread).powi(2))
    }
  }
}

// Where lamps light up the ground: her lantern, and the door of her hut.
pub fn Restorer.pools(self) -> List<Vec2> { [@lantern(), land.hut.point() + vec2(6, 24)] }

pub fn pool_at(uv: Vec2, light: Sky) -> Rgba {
  flicker = 0.5 + sin(light.seconds * 7) * 0.03
  lamplight.with_alpha(saturate(1 - (uv - 0.5).length() * 2).powi(3) * flicker * light.night)
}

pub fn Restorer.quad(self) -> Quad {
  Quad { center: @at, across: @forward.perpendicular() * 12, down: @forward * 12 }
}

// From above, she's a straw hat on a pair of shoulders.
pub fn color_at(uv: Vec2, light: Sky) -> Rgba {
  point = (uv - 0.5) * 24
  stride = point.x * sin(light.seconds * 7) * 0.25
  shoulders = (vec2(point.x / 2, point.y + stride)).length() - 5
  band = smoothstep(1.1, 0.5, (point.length() - 3.8).abs())
  hat = rgb(0.9, 0.7, 0.35).mix(rgb(0.6, 0.08, 0.06), band)
  color = rgb(0.2, 0.4, 0.7).mix(hat, light.coverage(point.length() - 7.5))
  (light.lit(color, 0.8) + color * lamplight * 0.5).with_alpha(
    light.coverage(min(shoulders, point.length() - 7.5))
  )
}
