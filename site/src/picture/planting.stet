// What's shown while a tap could plant a sapling: how far the bats can smell, and where it would
// go.
import gpu
import graphics { Frame, Texture }
import shading { Camera2d, Quad, Rgb, Vec2, abs, gray, noise, rgb, smoothstep, transparent, vec2 }
import ../rules/changes { scent_range }
import ../rules/fruit { Fruit }
import ../rules/land { Spot }
import ../rules/world { World }
import ./colors
import ./glows { Glows }
import ./sky { Sky }

// The map goes this many meters past the edge of the bats' range, so that the edge can be smooth.
const margin: F32 = 30

// A map of how far each place is inside the range of the nearest of these stops, plus the margin.
pub fn draw_range(edit frame: Frame, camera: Camera2d, stops: [Spot]) -> Texture {
  frame.render_to_texture(240, 150, transparent, (edit pass) => {
    pass.camera = camera
    pass.draw_quads(
      gpu.Buffer.of(stops.map(stop => stop.point())),
      :max,
      stop => Quad.square(stop, scent_range + margin),
      (pixel, stop) => gray(scent_range + margin - (pixel.position_2d() - stop).length()).opaque(),
    )
  })
}

// The light that marks the edge of the range, given what that map has at this point.
pub fn range_glow(mapped: F32, at: Vec2, light: Sky) -> Rgb {
  inside = mapped - margin
  drift = noise(at * 0.02 + vec2(0, light.seconds * 0.4))
  edge = smoothstep(0.8 + light.pixel, 0, abs(inside)) * (0.04 + drift * 0.16)
  haze = smoothstep(70, 0, inside).powi(2) * light.coverage(-inside) * drift * 0.035
  rgb(1, 0.8, 0.45) * (edge + haze)
}

// A ring under the pointer, with a thread to each of the nearest stops that it could be smelled
// from.
pub fn add_preview(edit lights: Glows, shown: World, at: Spot, kind: Fruit) {
  if shown.woods.refusal(at, shown.night()) is not none { return }
  color = colors.of_fruit(kind)
  lights.ring(at.point(), 26, color * 1.5)
  lights.spark(at.point(), 3, color * 1.5)

  var stops = shown.stops().filter(stop => stop.is_within(scent_range, at))
  stops.sort_by(stop => stop.squared_distance(at))
  stops.truncate(6)
  for stop in stops { lights.line(stop.point(), at.point(), 0.2, color * 0.2) }
}
