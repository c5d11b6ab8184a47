// The state of one visit to the page: the world, and how it's being watched.
import ./lens { Lens }
import ./picture/scene { Outlook }
import ./rules/calendar
import ./rules/world { World }

pub var pasture = World.opening(1)
pub var framing = Lens {}
var seconds_watched = 0.0

// It starts at a half, so that a frame that's slightly early or late still gets one tick.
var ticks_owed = 0.5

pub fn pass_time(seconds: F64) {
  (width, height) = Window.size()
  @framing = Lens { ..@framing, width: F64(width), height: F64(height) }
  @seconds_watched += seconds
  @ticks_owed += seconds * calendar.ticks_per_second
  while @ticks_owed >= 1.0 {
    @pasture.step()
    @ticks_owed -= 1.0
  }
}

pub fn outlook() -> Outlook {
  Outlook { lens: @framing, seconds: F32(@seconds_watched), daylight: 1 }
}
