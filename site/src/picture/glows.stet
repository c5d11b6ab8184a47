// Lines, sparks and rings of light, which are gathered for a frame and then drawn together.
import gpu
import graphics { RenderPass }
import shading { Quad, Rgb, Vec2, abs, saturate, smoothstep }

data Line { from: Vec2, to: Vec2, half_width: F32, color: Rgb }

data Circle { at: Vec2, radius: F32, color: Rgb }

pub type Glows { lines: List<Line> = [], sparks: List<Circle> = [], rings: List<Circle> = [] }

pub fn Glows.new() -> Glows { Glows {} }

pub fn Glows.line(edit self, from: Vec2, to: Vec2, half_width: F32, color: Rgb) {
  @lines.push(Line { from, to, half_width, color })
}

pub fn Glows.spark(edit self, at: Vec2, radius: F32, color: Rgb) {
  @sparks.push(Circle { at, radius, color })
}

pub fn Glows.ring(edit self, at: Vec2, radius: F32, color: Rgb) {
  @rings.push(Circle { at, radius, color })
}

// A spark's halo reaches this many times as far as the spark.
const halo: F32 = 3.5

// Everything is widened by part of a pixel, so that nothing vanishes in a small window.
pub fn Glows.draw(self, edit pass: RenderPass, pixel_meters: F32) {
  pass.draw_quads(
    gpu.Buffer.of(@lines),
    :add,
    line => line.quad(pixel_meters),
    (pixel, line) => line.color.with_alpha(smoothstep(0.5, 0, abs(pixel.uv.y - 0.5))),
  )
  pass.draw_quads(
    gpu.Buffer.of(@rings),
    :add,
    ring => Quad.square(ring.at, ring.radius + 1 + pixel_meters),
    (pixel, ring) => {
      off_ring = abs((pixel.position_2d() - ring.at).length() - ring.radius)
      ring.color.with_alpha(smoothstep(0.7 + pixel_meters, 0, off_ring))
    },
  )
  pass.draw_quads(
    gpu.Buffer.of(@sparks),
    :add,
    spark => Quad.square(spark.at, (spark.radius + pixel_meters * 0.3) * halo),
    (pixel, spark) => {
      reach = (pixel.uv - 0.5).length() * 2
      spark.color.with_alpha(smoothstep(1.2, 0.7, reach * halo) + saturate(1 - reach).powi(3) * 0.4)
    },
  )
}

// Its ends are square, so that the pieces of a trail meet without bright spots.
fn Line.quad(self, pixel_meters: F32) -> Quad {
  half = (@to - @from) / 2
  down = half.perpendicular().normalize_or_zero() * (@half_width + pixel_meters)
  Quad { center: @from + half, across: half, down }
}
