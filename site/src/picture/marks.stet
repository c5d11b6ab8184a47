// The hollow marks that show where the earlier try's saplings stood.
import shading { Quad, Rgb, Rgba, Vec2, abs, black }
import ../rules/tries { Planting }
import ./colors
import ./sky { Sky }

pub const radius: F32 = 20

pub data Mark { at: Vec2, color: Rgb }

pub fn Mark.new(planting: Planting) -> Mark {
  Mark { at: planting.at.point(), color: colors.of_fruit(planting.fruit) }
}

// The ring is widened by part of a pixel, so that it shows in a small window.
fn half_width(light: Sky) -> F32 { 1.5 + light.pixel * 0.6 }

pub fn Mark.quad(self, light: Sky) -> Quad { Quad.square(@at, radius + half_width(light) * 4) }

// It has a dark edge, since it may lie on leaves of its own color.
pub fn Mark.color_at(self, point: Vec2, light: Sky) -> Rgba {
  outside = abs((point - @at).length() - radius) - half_width(light)
  black.mix(@color, light.coverage(outside)).with_alpha(light.coverage(outside - half_width(light)))
}
