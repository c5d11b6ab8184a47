// The canvas, which turns taps, drags, pinches and the wheel into planting, panning and zooming.
import browser
import icons { Icon }
import extra/gestures
import ../clearing { Cover }
import ../state/aiming
import ../state/viewing
import ./double_clicks

pub var screen: HTMLCanvasElement? = none
var pointers = gestures.Pointers()

fn press(event: PointerEvent) {
  @pointers.press(event)
  double_clicks.hear_press(event)
}

fn lift(event: PointerEvent) {
  if @pointers.lift(event) { double_clicks.tap_land(event) }
}

fn move(event: PointerEvent) {
  if @pointers.move(event) is some(motion) { viewing.move_view(motion) }
  aiming.hover(event.x, event.y)
}

// Whatever lies over the canvas just now. A panel that's hidden has no width.
pub fn covers() -> List<Cover> {
  document.query_selector_all(".panel, .toast, [role=tooltip]")
    .map(element => element.get_bounding_client_rect())
    .filter(box => box.width > 0.0)
    .map(box => Cover.around(box.left, box.top, box.right, box.bottom))
}

pub view Stage() {
  <canvas
    role="img"
    aria-label="A pasture between two scraps of forest, seen from above, with fruit bats flying over it."
    on.mount={@screen = element}
    on.pointerdown={if event.button == aiming.main_button { press(event) }}
    on.pointermove={move(event)}
    on.pointerup={lift(event)}
    on.pointercancel={@pointers.cancel(event)}
    // Otherwise a finger would also click whatever its tap has just brought up under it.
    on.touchend={event.prevent_default()}
    on.pointerleave={aiming.end_hover()}
    on.wheel.prevent={viewing.move_view(gestures.wheel(event, always_zooms: true))}
  ></canvas>
  if aiming.cross is some(cross) {
    <div class="cross" style.left="{cross.across}%" style.top="{cross.down}%">
      <Icon name={icons.crosshair}/>
    </div>
  }
}
