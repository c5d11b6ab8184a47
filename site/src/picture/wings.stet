// The bats, as they look from above.
import shading { Quad, Rgba, Vec2, abs, direction, fract, rgb, sin, smoothstep, vec2, white }
import ../rules/bat { Bat }
import ./sky { Sky }

// Bats are drawn far larger than life, or they couldn't be seen at all.
const half_span: F32 = 16

// `spread` is 1 when the wings are fully open, and `sweep` is how far forward their tips reach.
pub data Pose { at: Vec2, forward: Vec2, spread: F32, sweep: F32 }

pub fn of_bats(bats: [Bat], tick: Size) -> List<Pose> {
  bats.filter_map(flier => if flier.is_out() { Pose(flier, tick) } else { none })
}

pub fn Pose.new(flier: Bat, tick: Size) -> Pose {
  beat = direction(F32(tick % 10_000) * 0.42 + F32(flier.id) * 1.7)
  (spread, sweep) = if flier.is_airborne() {
    (0.8 + beat.x * 0.2, beat.y * 0.2)
  } else {
    (0.4 + beat.x * 0.04, F32(-0.3))
  }

  Pose { at: flier.flight.at, forward: direction(flier.flight.heading), spread, sweep }
}

pub fn Pose.quad(self) -> Quad {
  Quad {
    center: @at,
    across: @forward.perpendicular() * (half_span * 1.1),
    down: @forward * (half_span * 0.7),
  }
}

pub fn Pose.covers(self, point: Vec2) -> Bool {
  quad = @quad()
  [quad.across, quad.down].all(half => abs((point - @at).dot(half)) <= half.length_squared())
}

// A bat is the same on both sides, so x is the distance from its spine, and y runs toward its nose.
fn on_body(uv: Vec2) -> Vec2 { vec2(abs(uv.x - 0.5) * 2.2, (uv.y - 0.5) * 1.4) }

// How far a point is outside the wing, and how near it is to the arm or to a finger, from 0 to 1.
fn Pose.wing(self, point: Vec2) -> (F32, F32) {
  along = point.x / @spread
  ahead = point.y - along * along * @sweep
  arm = min(0.08 + along * 0.55, 0.33 - (along - 0.42).powi(2) * 1.25)
  scallop = abs(sin(along * 9.42))
  hem = along * 0.24 - 0.34 + scallop * 0.13
  bone = max(smoothstep(0.1, 0.03, arm - ahead), smoothstep(0.35, 0, scallop) * 0.45)
  (max(max(ahead - arm, hem - ahead), point.x - @spread), bone)
}

fn outside_fur(point: Vec2) -> F32 {
  trunk = ((point - vec2(0, -0.04)) * vec2(1, 0.48)).length() - 0.13
  head = (point - vec2(0, 0.27)).length() - 0.105
  ear = ((point - vec2(0.08, 0.38)) * vec2(1, 0.5)).length() - 0.04
  min(trunk, min(head, ear))
}

// The wings are moonlit and have a dark edge, so that a bat shows over both grass and blossom.
pub fn Pose.color_at(self, uv: Vec2, light: Sky) -> Rgba {
  point = on_body(uv)
  (outside_wing, bone) = @wing(point)
  outside = min(outside_wing, outside_fur(point)) * half_span
  skin =
    rgb(0.85, 0.76, 0.74).mix(rgb(1.7, 1.5, 1.3), bone) * (@spread * (0.12 + light.night * 0.88))
  coat = rgb(0.4, 0.2, 0.11).mix(rgb(1.3, 0.7, 0.28), smoothstep(0.32, 0, abs(point.y - 0.15)))
  color = skin.mix(coat, light.coverage(outside_fur(point) * half_span))
  rgb(0.01, 0.01, 0.02)
    .mix(color, light.coverage(outside))
    .with_alpha(light.coverage(outside - 0.9))
}

pub fn Pose.shadow_quad(self, light: Sky) -> Quad {
  Quad { ..@quad(), center: @at - light.toward_light * 13 }
}

pub fn Pose.shadow_at(self, uv: Vec2) -> Rgba {
  outside = min(@wing(on_body(uv)).0, outside_fur(on_body(uv)))
  white.mix(rgb(0.5, 0.54, 0.66), smoothstep(0.1, -0.1, outside)).opaque()
}
