// Helpers that point at the page and tap it, in a window of any size.
import test_tabs { BrowserTab, css }
import ../../rules/land { Spot }

pub type Hand = mouse | finger

// The pixel that a spot has while the whole land shows, with west at the top of a tall window. This
// doesn't ask lens.stet, since it's a check on that.
pub fn pixel_over(tab: BrowserTab, spot: Spot) -> (F64, F64) {
  window = tab.bounding_box(css("canvas"))
  (east, south) = (F64(spot.x), F64(spot.y))
  (x, y, across, down) = if window.height > window.width {
    (south, east, 1000.0, 1600.0)
  } else {
    (east, south, 1600.0, 1000.0)
  }

  scale = min(window.width / across, window.height / down)
  (
    (window.width - across * scale) / 2.0 + x * scale,
    (window.height - down * scale) / 2.0 + y * scale,
  )
}

pub fn middle_of(tab: BrowserTab, target: Str) -> (F64, F64) {
  box = tab.bounding_box(target)
  (box.x + box.width / 2.0, box.y + box.height / 2.0)
}

pub fn point_over(tab: BrowserTab, spot: Spot) {
  (x, y) = pixel_over(tab, spot)
  tab.point_at(css("canvas"), x, y)
}

pub fn tap_over(tab: BrowserTab, spot: Spot, hand: Hand = :mouse) {
  tap_at(tab, pixel_over(tab, spot), hand: hand)
}

// Clicks or taps this pixel of the window, where the target has to be. With none, that's the land.
pub fn tap_at(tab: BrowserTab, pixel: (F64, F64), target: Str? = none, hand: Hand = :mouse) {
  element: Text = target else css("canvas")
  box = tab.bounding_box(element)
  (x, y) = (pixel.0 - box.x, pixel.1 - box.y)
  match hand {
    :mouse => {
      tab.point_at(element, x, y)
      tab.pointer_down()
      tab.pointer_up()
    }
    :finger => {
      tab.finger_down(element, x, y)
      tab.finger_up()
    }
  }
}
