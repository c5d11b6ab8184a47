// The light of the moon and the sun, which colors everything in the picture.
import math { tau }
import shading { Rgb, Vec2, direction, rgb, smoothstep }
import ../rules/calendar

// `night` runs from 0 by day to 1. `pixel` is how many meters one pixel covers.
pub data Sky { seconds: F32, night: F32, direct: Rgb, ambient: Rgb, toward_light: Vec2, pixel: F32 }

// The day is drawn with only this much `daylight`, from 0 to 1, so that it needn't flash when time
// runs fast.
pub fn Sky.new(tick: Size, seconds: F32, daylight: F32, pixel: F32) -> Sky {
  hour = F32(calendar.since_dusk(tick)) / calendar.ticks_per_night
  from_noon = min((hour - 0.93).abs(), hour + 0.07)
  (twilight, day) =
    (smoothstep(0.24, 0.08, from_noon) * daylight, smoothstep(0.11, 0.02, from_noon) * daylight)
  Sky {
    seconds,
    night: 1 - twilight,
    direct: rgb(0.46, 0.58, 0.78)
      .mix(rgb(1.05, 0.58, 0.42), twilight)
      .mix(rgb(1.15, 0.92, 0.6), day),
    ambient: rgb(0.07, 0.13, 0.3)
      .mix(rgb(0.2, 0.17, 0.34), twilight)
      .mix(rgb(0.26, 0.3, 0.38), day),
    toward_light: direction(-2.3 + (hour * tau).sin() * 0.4 * daylight),
    pixel,
  }
}

// How a surface looks when this much of the direct light reaches it.
pub fn Sky.lit(self, color: Rgb, exposure: F32) -> Rgb { color * (@ambient + @direct * exposure) }

// How much of a pixel a shape covers, when the pixel is this many meters outside its edge.
pub fn Sky.coverage(self, outside: F32) -> F32 { smoothstep(@pixel * 0.8, @pixel * -0.8, outside) }
