// Finds a place in the window that no panel covers. Everything is in whole CSS pixels.

pub data Pixel { x: Int, y: Int }

// What a panel or a toast hides.
pub data Cover { left: Int, top: Int, right: Int, bottom: Int }

pub fn Cover.around(left: F64, top: F64, right: F64, bottom: F64) -> Cover {
  Cover {
    left: whole(left.floor()),
    top: whole(top.floor()),
    right: whole(right.ceil()),
    bottom: whole(bottom.ceil()),
  }
}

pub fn whole(pixels: F64) -> Int {
  pixels.round().to_int() else panic("it's a place in a window")
}

pub data Layout { width: Int, height: Int, covers: List<Cover> }

// Whether all that's within `margin` of this pixel is in the window, and under nothing.
fn Layout.is_clear(self, at: Pixel, margin: Size) -> Bool {
  margin <= at.x <= @width - margin
    and margin <= at.y <= @height - margin
    and @covers.all(
      cover => at.x + margin <= cover.left
        or at.x - margin >= cover.right
        or at.y + margin <= cover.top
        or at.y - margin >= cover.bottom
    )
}

// The nearest pixel that has this much room around it, or none if the window has no such place.
pub fn Layout.nearest_clear(self, from: Pixel, margin: Size) -> Pixel? {
  claim if result is some(at) { @is_clear(at, margin) }
  claim if @is_clear(from, margin) { result == from }

  // Nothing that's near the answer is off the screen or hidden.
  claim if result is some(at) {
    every near: Pixel {
      if at.x - margin <= near.x < at.x + margin and at.y - margin <= near.y < at.y + margin {
        0 <= near.x < @width and 0 <= near.y < @height and every cover in @covers {
          not (cover.left <= near.x < cover.right and cover.top <= near.y < cover.bottom)
        }
      }
    }
  }

  if @is_clear(from, margin) { return from }

  // Each way, the answer either hasn't moved or is up against some edge.
  var columns: List<Int> = [from.x, margin, @width - margin]
  var rows: List<Int> = [from.y, margin, @height - margin]
  for cover in @covers {
    columns.extend([cover.left - margin, cover.right + margin])
    rows.extend([cover.top - margin, cover.bottom + margin])
  }

  columns
    .flat_map(x => rows.map(y => Pixel { x, y }))
    .filter(at => @is_clear(at, margin))
    .min_by(at => from.squared_distance(at))
}

fn Pixel.squared_distance(self, other: Pixel) -> Int {
  (@x - other.x).pow(2) + (@y - other.y).pow(2)
}
