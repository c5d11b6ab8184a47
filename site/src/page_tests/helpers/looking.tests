// Helpers that look at the picture, in a window of any size.
import shading { Vec2 }
import test_tabs { BrowserTab, TestColor, css, wait }
import ../../rules/land { Spot }
import ./pointing { pixel_over }

pub fn color_over(tab: BrowserTab, spot: Spot) -> TestColor {
  (x, y) = pixel_over(tab, spot)
  tab.color_at(css("canvas"), x, y)
}

// Whether most of five places on the moonlit side of a crown have such a color, since a bat may be
// over any one.
pub fn is_mostly(tab: BrowserTab, spot: Spot, is_right: fn(TestColor) -> Bool) -> Bool {
  offsets: [(i16, i16); 5] = [(-4, -4), (-16, 0), (0, -16), (-12, -12), (-8, -2)]
  offsets.count(((x, y)) => is_right(color_over(tab, Spot { x: spot.x + x, y: spot.y + y }))) >= 3
}

pub fn is_gold(color: TestColor) -> Bool { color.r > color.g > color.b + 25 }

pub fn is_violet(color: TestColor) -> Bool { color.b > color.r > color.g + 5 }

pub fn brightness(tab: BrowserTab, point: Vec2) -> Int {
  color = color_over(tab, Spot.under(point))
  max(color.r, max(color.g, color.b))
}

// Lets time pass without drawing, which is far quicker, and then draws one frame.
pub fn skip(tab: BrowserTab, time: Duration) {
  tab.set_gpu_drawing(false)
  wait(time - 250ms)
  tab.set_gpu_drawing(true)
  wait(250ms)
}

// A crown has its color where the light falls, and its middle may be in its own shade.
pub fn moonlit_side(trunk: Spot) -> Spot { Spot { x: trunk.x - 5, y: trunk.y - 5 } }

// Whether the ring that marks a card's bat or tree is drawn about this pixel.
pub fn is_ringed(tab: BrowserTab, x: F64, y: F64, radius: F64) -> Bool {
  [0.0, 1.0, 2.0, 3.0, 4.0, 5.0].all(angle => {
    color = tab.color_at(css("canvas"), x + angle.cos() * radius, y + angle.sin() * radius)
    min(color.r, min(color.g, color.b)) > 100
  })
}
