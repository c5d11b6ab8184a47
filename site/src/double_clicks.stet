// Tells the second half of a double-click, which is meant for whatever the first half was on, and
// not for the land or the tree that has come up under it.
import browser

const main_button = 0

// A second half begins this soon after the first, and this near to it.
const most_ms = 500.0
const most_pixels = 30.0

// The latest click or tap that pressed a button or closed something.
var first_half: PointerEvent? = none

// Whether the latest press that it heard was the second half of that.
pub var is_second_half = false

// Whatever ignores a second half calls this itself, since a dialog doesn't pass presses on.
pub fn press(event: PointerEvent) {
  @is_second_half = @first_half is some(first)
    and event.time_stamp - first.time_stamp <= most_ms
    and (event.client_x - first.client_x).hypot(event.client_y - first.client_y) <= most_pixels
}

// This hears the whole page. A click outside a dialog closes it, and has the dialog as its target.
pub fn lift(event: PointerEvent) {
  target = browser.event_of(event.handle)?.target?.as<browser.Element>() else return
  if event.button == main_button and target.closest("button, label, dialog") is not none {
    note_first_half(event)
  }
}

pub fn note_first_half(event: PointerEvent) { @first_half = event }

// For a button's click, which has no count if it came from a key.
pub fn ends_one(click: PointerEvent) -> Bool { @is_second_half and click.click_count > 0 }
