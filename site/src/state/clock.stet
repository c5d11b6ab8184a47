// How fast time passes on the page.
import ../rules/calendar

// Days are drawn more faintly at a faster pace, or the screen would flash.
pub table Pace | speed: Int | daylight: F32 {
  nights       | 1          | 1
  seasons      | 4          | 0.2
  years        | 16         | 0
}

pub var pace = Pace.nights
pub var is_paused = Window.matches_media("(prefers-reduced-motion: reduce)")

// It starts at a half, so that a frame that's slightly early or late still gets one tick.
var ticks_owed = 0.5

// Returns how many ticks the world has to take for these seconds, and keeps any part of one.
pub fn advance(seconds: F64) -> Int {
  @ticks_owed += seconds * F64(calendar.ticks_per_second * @pace.speed)
  var ticks = 0
  while @ticks_owed >= 1.0 {
    @ticks_owed -= 1.0
    ticks += 1
  }

  ticks
}

pub fn pause() { @is_paused = true }

pub fn toggle_pause() { @is_paused = not @is_paused }

pub fn play_at(chosen: Pace) { (@pace, @is_paused) = (chosen, false) }

// This doesn't end a pause.
pub fn reset_pace() { @pace = :nights }
