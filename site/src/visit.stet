// The state of one visit to the page: the world, and how it's being watched.
import ./lens { Lens }
import ./picture/scene { Outlook }
import ./rules/calendar
import ./rules/world { World }

pub var pasture = World.opening(1)
pub var outlook = Outlook {}

// It starts at a half, so that a frame that's slightly early or late still gets one tick.
var ticks_owed = 0.5

pub fn pass_time(seconds: F64) {
  (width, height) = Window.size()
  @outlook.lens = Lens { ..@outlook.lens, width: F64(width), height: F64(height) }
  @outlook.seconds += seconds
  @ticks_owed += seconds * calendar.ticks_per_second
  while @ticks_owed >= 1.0 {
    @pasture.step()
    @outlook.trails.extend(@pasture)
    @ticks_owed -= 1.0
  }
}
