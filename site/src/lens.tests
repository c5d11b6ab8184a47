import extra/gestures

type Side = Int where 320 <= it <= 2000
type Percent = Int where 0 <= it <= 100

fn zoomed(width: Side, height: Side, closer: Percent) -> Lens {
  var lens = Lens { width: F64(width), height: F64(height) }
  lens.follow(Motion { x: 100.0, y: 100.0, scale: 1.0 + F64(closer) / 25.0 })
  lens
}

// A bat can swerve a little way past the fence.
fn place(east: Percent, south: Percent) -> Vec2 { vec2(F32(east * 17 - 50), F32(south * 11 - 50)) }

test "at any zoom, whatever is watched shows below a card, and then the view stays still" (
  width: Side,
  height: Side,
  closer: Percent,
  card_depth: Percent,
  path: List<(Percent, Percent)>,
) {
  var lens = zoomed(width, height, closer)
  (scale, bottom) = (lens.zoom.scale, (height - 20) * card_depth / 100)
  card = Cover { left: 0, top: 0, right: width, bottom }
  for (east, south) in path {
    center = place(east, south)
    lens.keep_in_sight(center, 23, [card])
    (first, last) =
      (lens.point_at(4.0, F64(bottom + 4)), lens.point_at(F64(width - 4), F64(height - 4)))
    expect first.x < center.x < last.x and first.y < center.y < last.y
    expect lens.zoom.scale == scale

    earlier = lens
    lens.keep_in_sight(center, 23, [card])
    expect lens == earlier
  }
}

test "a middle or a radius that's halfway between two pixels moves the view only once" {
  var (lens, from, to) = each((zoomed(1000, 625, 0), 4, 2), (zoomed(1250, 2000, 25), 3, 0))
  for south in [from, to] { lens.keep_in_sight(place(0, south), 23, []) }

  earlier = lens
  lens.keep_in_sight(place(0, to), 23, [])
  expect lens == earlier
}

// A phone whose view has gone past the west edge, to show the cave below a card.
fn watching_the_cave() -> Lens {
  var lens = Lens { width: 390.0, height: 780.0 }
  lens.keep_in_sight(land.roost(:west).point(), 23, [
    Cover { left: 0, top: 0, right: 390, bottom: 308 },
  ])
  lens
}

test "a drag takes over from where the view is, and can't lose the land" {
  var lens = watching_the_cave()
  (held, dy) = (lens.point_at(200.0, 400.0), each(-300.0, 1.0, 300.0))
  lens.roam(Motion { x: 200.0, y: 400.0 + dy, dy })
  expect (lens.point_at(200.0, 400.0 + dy) - held).length() < 0.01

  for _ in 0..9 { lens.roam(Motion { x: 200.0, y: 700.0, dy: 600.0 }) }

  // It has stopped a window's height from the middle.
  lens.roam(Motion { x: 200.0, y: 0.0, dy: -780.0 })
  expect (lens.point_at(195.0, 390.0).x - 800).abs() < 0.01
}

test "the key for all of the land shows it, however far past the edge the view was" {
  var lens = watching_the_cave()
  lens.roam(Motion { x: 100.0, y: 400.0, scale: 3.0 })
  lens.roam(
    gestures.key(KeyEvent { key: "0", target_is_self: true }, 390.0, 780.0)
      else panic("0 zooms out")
  )
  expect lens.camera() == Lens { width: 390.0, height: 780.0 }.camera()
}
