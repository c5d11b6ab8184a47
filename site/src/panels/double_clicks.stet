// The rule for double-clicks, which is all here. A click's second half is meant for whatever its
// first half was on, and not for the land or the tree that has come up under it.
//
// A first half is a click or a tap that pressed a button, or closed a dialog or a card. A press
// that begins soon after it and near to it is its second half, and neither plants nor picks. Drags,
// pinches, keys and the buttons that pick no tree all work as usual.
import browser
import ../state/aiming

// A second half begins this soon after the first, and this near to it.
const most_ms = 500.0
const most_pixels = 30.0

var first_half: PointerEvent? = none

// Whether the latest press on the land or on a TreeButton was the second half of that.
var is_second_half = false

// The page passes on every lift. A click outside a dialog closes it, and has the dialog as its
// target.
pub fn hear_lift(event: PointerEvent) {
  target = browser.event_of(event.handle)?.target?.as<browser.Element>() else return
  if event.button == aiming.main_button and target.closest("button, label, dialog") is not none {
    @first_half = event
  }
}

// The page can't pass on every press, since a dialog keeps its own. So the land and each TreeButton
// pass on theirs.
pub fn hear_press(event: PointerEvent) {
  @is_second_half = @first_half is some(first)
    and event.time_stamp - first.time_stamp <= most_ms
    and (event.client_x - first.client_x).hypot(event.client_y - first.client_y) <= most_pixels
}

// Taps the land where this press has ended, unless it was a second half.
pub fn tap_land(lift: PointerEvent) {
  if @is_second_half { return }
  if aiming.tap(lift.x, lift.y) == :closed_card { @first_half = lift }
}

// A button that picks a tree, unless its press was a second half. A key's click has no count.
pub view TreeButton(on.pick, children: view(), ...button) {
  <button
    ...
    on.pointerdown={hear_press(event)}
    on.click={if not @is_second_half or event.click_count == 0 { on.pick() }}
  >
    children()
  </button>
}
