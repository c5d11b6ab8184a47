// How a bat moves through the air, and how far it has flown.
import shading { Vec2, clamp, direction, saturate }
import extra/space

pub const meters_per_tick = 5
const landing_meters: F32 = 7

// `heading` is an angle. `meters` counts every curve and swerve since the bat left its roost.
pub type Flight { pub readonly at: Vec2, pub readonly heading: F32, pub readonly meters: u32 = 0 }

pub fn Flight.new(at: Vec2, heading: F32) -> Flight { Flight { at, heading } }

pub fn Flight.is_at(self, goal: Vec2) -> Bool { (goal - @at).length() <= landing_meters }

// Flies on for one tick, and returns whether the bat has arrived. It aims to one side by the angle
// `swerve` while it's far away, and turns more tightly as it closes in, so that it can't orbit.
pub fn Flight.head_for(edit self, goal: Vec2, swerve: F32) -> Bool {
  distance = max((goal - @at).length(), 1)
  off_course = space.signed_angle_between(direction(@heading), goal - @at)
  tightest = 0.16 + 2.0 * meters_per_tick / distance
  @heading += clamp(off_course + swerve * saturate(distance / 200), -tightest, tightest)
  @at += direction(@heading) * meters_per_tick
  @meters += meters_per_tick
  @is_at(goal)
}
