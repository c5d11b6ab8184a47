// Where the pointer or the keyboard's cross is aimed, and what a tap there does.
import ../picking
import ../picture/spotlight { Subject }
import ../rules/land { Spot }
import ../rules/notes { Notes }
import ./clock
import ./viewing
import ./visit

// Only this button of a mouse taps. A finger counts as it too.
pub const main_button = 0

// There's no picture without a GPU, or until its first frame.
pub var is_land_drawn = false

// Where the pointer is in the window, since the land can move under it.
var pointer: (F64, F64)? = none

// The keyboard's pointer, in percent of the window. It shows until the mouse moves.
pub data Cross { across: Int = 50, down: Int = 50 }

pub var cross: Cross? = none

// ## Tapping

pub fn set_land_drawn(is_drawn: Bool) { @is_land_drawn = is_drawn }

// What a tap did. A sapling that it offered may still have been refused.
pub type Outcome = nothing | offered_sapling | picked | closed_card

pub fn tap(x: F64, y: F64) -> Outcome {
  claim if not old @is_land_drawn { Notes.plant never called and viewing.pick never called }

  if not @is_land_drawn { return :nothing }
  if planting_spot(x, y) is some(at) {
    visit.plant(at, viewing.outlook.sapling)
    return :offered_sapling
  }

  subject = subject_at(x, y)
  viewing.pick(subject)
  if subject is none { :closed_card } else { :picked }
}

// A tap on open ground plants only if no card is open, so that closing one can't waste a sapling.
fn planting_spot(x: F64, y: F64) -> Spot? {
  if not viewing.has_card and subject_at(x, y) is none { spot_at(x, y) } else { none }
}

fn spot_at(x: F64, y: F64) -> Spot { Spot.under(viewing.outlook.lens.point_at(x, y)) }

fn subject_at(x: F64, y: F64) -> Subject? {
  picking.subject_at(
    visit.pasture,
    viewing.outlook.lens.point_at(x, y),
    viewing.outlook,
    clock.is_paused,
  )
}

// Shows where a tap would plant just now, if anywhere.
pub fn preview_tap() {
  aimed_at = if @cross is some(shown) { some(pixel_of(shown)) } else { @pointer }
  viewing.mark_planting_spot(if aimed_at is some((x, y)) { planting_spot(x, y) } else { none })
}

// ## The pointer

pub fn hover(x: F64, y: F64) { (@pointer, @cross) = ((x, y), none) }

pub fn end_hover() { @pointer = none }

// ## The cross

pub fn move_cross(across: Int, down: Int) {
  from = @cross else Cross {}
  @cross = Cross {
    across: (from.across + across).clamp(0, 100),
    down: (from.down + down).clamp(0, 100),
  }
}

// If the cross is hidden this only shows it, so that nobody plants without seeing where.
pub fn tap_at_cross() {
  if @cross is some(shown) {
    (x, y) = pixel_of(shown)
    _ = tap(x, y)
  } else {
    @cross = Cross {}
  }
}

fn pixel_of(shown: Cross) -> (F64, F64) {
  lens = viewing.outlook.lens
  (lens.width * F64(shown.across) / 100.0, lens.height * F64(shown.down) / 100.0)
}
