// Finds a place for each stop's number, near its tree. Everything is in CSS pixels.
import math { tau }
import shading { Vec2, direction }

// A number is drawn on a disk of this radius.
pub const radius: F32 = 9

// Stops can be only a few pixels apart on a phone, so a number may have to go some way out.
const offsets: List<Vec2> = List.filled_by(36, k => {
  direction(F32(k % 12) * tau / 12 - tau / 4) * (22 + F32(k / 12) * 18)
})

// Each is the nearest place in the window that hides no trunk and no earlier number. A tree that's
// far outside the window has its number there too.
pub fn places_for(trunks: [Vec2], window: Vec2) -> List<Vec2> {
  var places = List<Vec2>()
  for trunk in trunks {
    free = offsets
      .map(offset => trunk + offset)
      .filter(
        at => places.all(other => (other - at).length() > radius * 2)
          and trunks.all(other => (other - at).length() > radius + 3)
      )
    places.push(
      free.first_where(at => is_in(window, at))
        else free.first()
        else panic("a round has few stops")
    )
  }

  places
}

fn is_in(window: Vec2, at: Vec2) -> Bool {
  radius <= at.x <= window.x - radius and radius <= at.y <= window.y - radius
}
