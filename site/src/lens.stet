// Which part of the land the window shows. In a tall window the land is drawn with west at the top,
// so that it fills a phone's screen.
import shading { Camera2d, Vec2, vec2 }
import extra/gestures { Motion }
import extra/zoomable/zoom { Extent, Zoom }
import ./clearing { Cover, Layout, Pixel, whole }
import ./rules/land

pub const closest_zoom = 5.0

// How many pixels are kept clear around whatever is being watched, where there's room.
const elbow_room = 16

// The window's size is in CSS pixels. A Zoom stops at the edge of the land, which may be under a
// card, so `overshoot` is how many meters the view has gone on from there.
pub data Lens {
  width: F64 = 1600.0,
  height: F64 = 1000.0,
  zoom: Zoom = Zoom(),
  overshoot: Vec2 = Vec2.zero(),
}

pub fn Lens.is_tall(self) -> Bool { @height > @width }

fn Lens.extents(self) -> (Extent, Extent) {
  (long, short) = (F64(land.width), F64(land.height))
  (across, down) = if @is_tall() { (short, long) } else { (long, short) }
  fit = min(@width / across, @height / down)
  (Extent(@width, across * fit), Extent(@height, down * fit))
}

pub fn Lens.resize(edit self, width: F64, height: F64) {
  was_tall = @is_tall()
  (@width, @height) = (width, height)
  if @is_tall() != was_tall { @settle() }
}

pub fn Lens.follow(edit self, motion: Motion) {
  (across, down) = @extents()
  @zoom.follow(motion, across, down, closest_zoom)
}

// The same, but the edge of the land doesn't stop it until that's a whole window away. Zooming out
// draws the land back.
pub fn Lens.roam(edit self, motion: Motion) {
  held = @point_at(motion.x - motion.dx, motion.y - motion.dy)
  @follow(motion)
  @put(held, motion.x, motion.y)
  farthest = @camera().size
  @overshoot = @overshoot.max(-farthest).min(farthest) * F32(min(motion.scale, 1.0))
}

// Brings the view back within the edges of the land.
pub fn Lens.settle(edit self) { @overshoot = Vec2.zero() }

// Slides the land no farther than it takes for nothing to cover this circle of it. If the window
// has no room for all of that, it shows as much of the middle as it can.
pub fn Lens.keep_in_sight(edit self, center: Vec2, radius: F32, covers: [Cover]) {
  layout = Layout { width: whole(@width), height: whole(@height), covers }
  (x, y) = @pixel_of(center)
  from = Pixel { x: whole(x), y: whole(y) }
  var margin = whole(F64(radius) * @pixels_per_meter()) + elbow_room
  while margin > 0 {
    if layout.nearest_clear(from, Size(margin)) is some(to) {
      if to != from { @put(center, F64(to.x), F64(to.y)) }
      return
    }

    margin -= 4
  }
}

// Slides the land until this point is drawn at this pixel, by the zoom for as far as that will go.
fn Lens.put(edit self, point: Vec2, x: F64, y: F64) {
  @settle()
  (from_x, from_y) = @pixel_of(point)
  @follow(Motion { x, y, dx: x - from_x, dy: y - from_y })
  @overshoot = point - @point_at(x, y)
}

fn Lens.pixels_per_meter(self) -> F64 {
  (across, down) = @extents()
  max(across.picture, down.picture) * @zoom.scale / F64(land.width)
}

pub fn Lens.pixel_of(self, point: Vec2) -> (F64, F64) {
  (across, down) = @extents()
  share = (point - @overshoot) / vec2(land.width, land.height)
  (u, v) = if @is_tall() { (share.y, share.x) } else { (share.x, share.y) }
  (
    zoom.drawn_at(F64(u), @zoom.x, @zoom.scale, across),
    zoom.drawn_at(F64(v), @zoom.y, @zoom.scale, down),
  )
}

// The point of the land that's drawn at this pixel.
pub fn Lens.point_at(self, x: F64, y: F64) -> Vec2 {
  (across, down) = @extents()
  u = F32(zoom.point_at(x, @zoom.x, @zoom.scale, across))
  v = F32(zoom.point_at(y, @zoom.y, @zoom.scale, down))
  (if @is_tall() { vec2(v, u) } else { vec2(u, v) }) * vec2(land.width, land.height) + @overshoot
}

pub fn Lens.camera(self) -> Camera2d {
  top_left = @point_at(0.0, 0.0)
  Camera2d { top_left, size: @point_at(@width, @height) - top_left }
}

test "the whole land fits in the middle of a wide window" {
  lens = Lens { width: 1000.0, height: 500.0 }
  expect lens.camera() == Camera2d { top_left: vec2(-200, 0), size: vec2(2000, 1000) }
}

test "a tall window has west at the top" {
  expect Lens { width: 500.0, height: 800.0 }.point_at(125.0, 600.0) == vec2(1200, 250)
}
