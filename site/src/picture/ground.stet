// The pasture and its stream.
import shading { Rgb, Rgba, Vec2, abs, noise, rgb, smoothstep, vec2, white }
import ../rules/land
import ./scatter { Strewn }
import ./sky { Sky }

// `shelter` is the sum of what the nearby trees give by Crown.undergrowth_at.
pub fn color_at(at: Vec2, shelter: Rgba, light: Sky) -> Rgb {
  from_water = land.from_water(at) + (noise(at * 0.07) - 0.5) * 5
  damp = smoothstep(60, 0, from_water) * 0.6
  turf =
    grass(at).mix(rgb(0.08, 0.17, 0.07), damp) * blades(at, light) * tussocks(at, light) * fence(at)
  lush = smoothstep(0.02, 0.4, shelter.a * (0.2 + noise(at * 0.11) * 1.4))
  shingle = rgb(0.3, 0.26, 0.2) * (0.6 + noise(at * 0.6) * 0.7)
  soil = turf.mix(undergrowth(at, shelter), lush).mix(shingle, smoothstep(6, 2, from_water))

  // The ground turns dim and blue at night, to let the trees and bats stand out.
  slope = hills(at) - hills(at + light.toward_light * 24)
  dry_land = light.lit(soil, (0.8 + slope * 2.6) * clouds(at, light))
    * white.mix(rgb(0.17, 0.33, 0.8), light.night)
  dry_land.mix(water(at, from_water, light), light.coverage(from_water))
}

// Ferns, strewn with petals from the trees above.
fn undergrowth(at: Vec2, shelter: Rgba) -> Rgb {
  ferns = rgb(0.03, 0.15, 0.055) * (0.5 + noise(at.rotate(vec2(0.25, 0.17))))
  fallen = Strewn(at.rotate(vec2(0.11, 0.14)))
  petal = if fallen.luck > 0.8 {
    shelter.rgb() / max(shelter.a, 0.01)
  } else {
    rgb(0.06, 0.24, 0.08)
  }

  ferns.mix(petal, fallen.leaf() * 0.7)
}

fn hills(at: Vec2) -> F32 {
  noise(at * 0.004) + noise(at.rotate(vec2(0.008, 0.006))) * 0.3
}

// Worn patches, and the narrow tracks that cattle tread along a hillside.
fn grass(at: Vec2) -> Rgb {
  patches = noise(at.rotate(vec2(0.005, 0.004))) * 0.65 + noise(at.rotate(vec2(0.02, 0.017))) * 0.35
  track =
    smoothstep(0.07, 0.01, abs(shading.fract(hills(at) * 9) - 0.5)) * smoothstep(0.35, 0.7, patches)
  rgb(0.2, 0.22, 0.09).mix(rgb(0.31, 0.25, 0.12), smoothstep(0.25, 0.75, patches))
    * (1 - track * 0.2)
}

// The grain of the grass, which brightens where a gust bends it over.
fn blades(at: Vec2, light: Sky) -> F32 {
  gust = noise(at * vec2(0.012, 0.006) - vec2(light.seconds * 0.35, 0))
  grain = noise(at.rotate(vec2(0.9, 0.4)) * vec2(0.75, 0.2) + vec2(gust * 1.5, 0))
  0.72 + grain * (0.15 + gust * 0.3) + noise(at.rotate(vec2(0.09, 0.07))) * 0.2
}

// Clumps of coarse grass, which are bright on the side that faces the light.
fn tussocks(at: Vec2, light: Sky) -> F32 {
  slant = vec2(0.8, 0.6)
  clump = Strewn(at.rotate(slant) / 22)
  size = (clump.luck * smoothstep(0.25, 0.8, noise(at * 0.007 + 9)) - 0.2) * 0.44
  spikes = 0.7 + abs(shading.sin(clump.offset.y.atan2(clump.offset.x + 0.0001) * 5.5)) * 0.3
  cover = smoothstep(0, 0.07, size * spikes - clump.offset.length())
  1 + cover * (0.15 + clump.offset.dot(light.toward_light.rotate(slant)) * 3.2)
}

// A wire marks the edge of the land, and the fields beyond it are darker.
fn fence(at: Vec2) -> F32 {
  half = vec2(land.width, land.height) / 2
  beyond = (at - half).abs() - half - 6
  outside = max(beyond.x, beyond.y)
  1 - smoothstep(0, 8, outside) * 0.35 + smoothstep(2.5, 0, abs(outside)) * 0.6
}

// How much of the light gets past the drifting clouds.
fn clouds(at: Vec2, light: Sky) -> F32 {
  0.65 + smoothstep(0.2, 0.8, noise(at * 0.0028 - vec2(0.05, 0.015) * light.seconds)) * 0.55
}

fn water(at: Vec2, from_edge: F32, light: Sky) -> Rgb {
  flow = vec2((at.x - land.stream_x(at.y)) * 0.4, at.y * 0.07 - light.seconds * 0.9)
  ripple = noise(flow) * noise(flow * vec2(1.3, 2.4) + vec2(7, light.seconds * 0.6))
  depth = rgb(0.1, 0.2, 0.22).mix(rgb(0.03, 0.1, 0.2), smoothstep(0, -9, from_edge))
  light.lit(depth, 0.7) + light.direct * (smoothstep(0.35, 0.8, ripple) * 0.5)
}
