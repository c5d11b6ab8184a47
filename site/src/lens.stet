// Which part of the land the window shows. In a tall window the land is drawn with west at the top,
// so that it fills a phone's screen.
import shading { Camera2d, Vec2, vec2 }
import extra/gestures { Motion }
import extra/zoomable/zoom { Extent, Zoom }
import ./rules/land

pub const closest_zoom = 5.0

// The window's size is in CSS pixels.
pub data Lens { width: F64 = 1600.0, height: F64 = 1000.0, zoom: Zoom = Zoom() }

pub fn Lens.is_tall(self) -> Bool { @height > @width }

fn Lens.extents(self) -> (Extent, Extent) {
  (long, short) = (F64(land.width), F64(land.height))
  (across, down) = if @is_tall() { (short, long) } else { (long, short) }
  fit = min(@width / across, @height / down)
  (Extent(@width, across * fit), Extent(@height, down * fit))
}

pub fn Lens.follow(edit self, motion: Motion) {
  (across, down) = @extents()
  @zoom.follow(motion, across, down, closest_zoom)
}

// The point of the land that's drawn at this pixel.
pub fn Lens.point_at(self, x: F64, y: F64) -> Vec2 {
  (across, down) = @extents()
  u = F32(zoom.point_at(x, @zoom.x, @zoom.scale, across))
  v = F32(zoom.point_at(y, @zoom.y, @zoom.scale, down))
  (if @is_tall() { vec2(v, u) } else { vec2(u, v) }) * vec2(land.width, land.height)
}

pub fn Lens.camera(self) -> Camera2d {
  top_left = @point_at(0.0, 0.0)
  Camera2d { top_left, size: @point_at(@width, @height) - top_left }
}

test "the whole land fits in the middle of a wide window" {
  lens = Lens { width: 1000.0, height: 500.0 }
  expect lens.camera() == Camera2d { top_left: vec2(-200, 0), size: vec2(2000, 1000) }
}

test "a tall window has west at the top" {
  expect Lens { width: 500.0, height: 800.0 }.point_at(125.0, 600.0) == vec2(1200, 250)
}
