// Tests that the bat or tree that a card tells of can be seen.
import shading { Vec2, vec2 }
import test_tabs { BoundingBox, BrowserTab, css, wait }
import extra/gestures { Motion }
import ../clearing { Cover, whole }
import ../lens { Lens }
import ../picking
import ../picture/crowns { Crown }
import ../picture/scene { Outlook }
import ../picture/spotlight { Subject }
import ../rules/bat { Bat }
import ../rules/calendar
import ../rules/land { Side, Spot }
import ../rules/tries { Try }
import ../rules/world { World }
import ./helpers/looking { color_over, is_gold, is_ringed, is_violet, moonlit_side, skip }
import ./helpers/opening { open_undrawn }
import ./helpers/pasture { her_mango, open_field, twin_after }
import ./helpers/pointing { tap_over }
import ./helpers/reading { cards }
import ./helpers/working { go_back_to, hurry_to }

with test_tabs

test "on a phone, a bat of the west cave shows between its card and the controls" {
  set_time_limit(12m)
  (tab, flier) = (open_undrawn(390, 780), twin_after(0).bats[0])
  for key in ["p", "b"] { tab.press(key) }
  skip(tab, 250ms)
  expect cards(tab) == ["Bat 1, of the west cave"]

  // A meter is 0.39 pixels, and the bat is looked for all the way down.
  (card, controls) = (tab.bounding_box(css(".story")), tab.bounding_box(css(".controls")))
  (x, radius) = (F64(flier.flight.at.y) * 0.39, 23.0 * 0.39)
  expect List
    .filled_by(780, y => F64(y))
    .filter(y => card.y + card.height + radius < y < controls.y - radius)
    .any(y => is_ringed(tab, x, y, radius))
}

// A page, with twins of its world and its lens to say where things should be. Drawing is slow, so
// `expect_drawn` checks them against the picture on only a few frames.
data Watch { tab: BrowserTab, played: Try, lens: Lens, subject: Subject? = none, speed: Int = 1 }

fn Watch.new(width: Int, height: Int) -> Watch {
  lens = Lens { width: F64(width), height: F64(height) }
  var watch = Watch { tab: open_undrawn(width, height), played: Try.opening(1), lens }
  for _ in 0..2 { watch.play_frame() }
  watch
}

fn Watch.twin(self) -> read World { @played.now.pasture }

// The twin takes the ticks that the page does in a frame.
fn Watch.play_frame(edit self) {
  for _ in 0..15 * @speed { _ = @played.play() }
}

fn covers_of(tab: BrowserTab) -> List<BoundingBox> { tab.bounding_boxes(css(".panel, .toast")) }

fn toasts_of(tab: BrowserTab) -> List<BoundingBox> {
  if tab.count(css(".toast")) == 0 { [] } else { tab.bounding_boxes(css(".toast")) }
}

fn is_in_sight(square: BoundingBox, width: F64, height: F64, covers: [BoundingBox]) -> Bool {
  0.0 <= square.x <= width - square.width
    and 0.0 <= square.y <= height - square.height
    and not covers.any(cover => cover.overlaps(square))
}

// The pixel where the camera puts a point of the land, and how many pixels there are to a meter.
fn Watch.place_of(self, point: Vec2) -> (F64, F64, F64) {
  camera = @lens.camera()
  scale = max(@lens.width, @lens.height) / F64(camera.size.x)
  (east, south) = (F64(point.x - camera.top_left.x), F64(point.y - camera.top_left.y))
  if @lens.is_tall() {
    (south * scale, east * scale, scale)
  } else {
    (east * scale, south * scale, scale)
  }
}

// The middle and the radius of the subject's ring, in pixels.
fn Watch.ring(self) -> (F64, F64, F64) {
  (at, meters) = match @subject else panic("no card is open") {
    :bat(id) => (@twin().bats[id].flight.at, F32(23))
    :tree(id) => {
      crown = Crown(id, @twin().woods.trees[id], @twin().tick)
      (crown.at, crown.radius + 8)
    }
  }

  (x, y, scale) = @place_of(at)
  (x, y, F64(meters) * scale)
}

// Lets one frame go by, in which all of the subject's ring has to be in sight.
fn Watch.pass_frame(edit self) {
  toasts = toasts_of(@tab)
  wait(250ms)
  @play_frame()

  picked = @subject else return
  (covers, (center, meters)) = (covers_of(@tab), picked.ring(@twin()))

  // A toast lasts a whole number of frames, so one that has just gone was still there for this one.
  measured = if toasts_of(@tab).size < toasts.size { covers + toasts } else { covers }
  @lens.keep_in_sight(
    center,
    meters,
    measured.map(box => Cover.around(box.x, box.y, box.x + box.width, box.y + box.height)),
  )

  (x, y, radius) = @ring()
  square = BoundingBox { x: x - radius, y: y - radius, width: radius * 2.0, height: radius * 2.0 }
  expect is_in_sight(square, @lens.width, @lens.height, covers)
}

fn Watch.draw_frame(edit self) {
  @tab.set_gpu_drawing(true)
  @pass_frame()
  @tab.set_gpu_drawing(false)
}

fn Watch.expect_drawn(edit self) {
  @draw_frame()
  (x, y, radius) = @ring()
  expect is_ringed(@tab, x, y, radius)
}

fn Watch.follow_a_bat(edit self) -> Size {
  id = picking.next_bat(@twin().bats, @subject)
  @tab.press("b")
  expect @tab.has_text(css(".story h2"), "Bat {id + 1},")
  @subject = :bat(id)
  id
}

fn Watch.turn(edit self) {
  (width, height) = (@lens.height, @lens.width)
  @lens.resize(width, height)
  @tab.resize(whole(width), whole(height))
}

test "a followed bat of either cave is in sight from dusk until it's home" {
  set_time_limit(30m)
  (width, height) = each((390, 780), (320, 568), (667, 375), (1280, 800))
  var watch = Watch(width, height)
  for side in Side.all {
    while calendar.since_dusk(watch.twin().tick) >= 15 { watch.pass_frame() }

    var id = watch.follow_a_bat(), frames = 0
    while watch.twin().bats[id].home != side { id = watch.follow_a_bat() }
    while watch.twin().bats[id].activity is not :asleep {
      if frames % 30 == 10 { watch.expect_drawn() } else { watch.pass_frame() }
      frames += 1
    }

    expect frames > 40
  }
}

test "a tree beside the west cave stays in sight as the phone is turned, and then a tap plants true" {
  set_time_limit(12m)
  var watch = Watch(390, 780)
  trees = watch.twin().woods.trees
  beside =
    trees.min_by(tree => tree.at.squared_distance(land.roost(:west))) else panic("it's a forest")
  tap_over(watch.tab, beside.at)
  expect cards(watch.tab) == ["An old {beside.fruit.name}"]
  expect not watch.tab.has_text(css(".story"), "mows")
  watch.subject = picking.subject_at(watch.twin(), beside.at.point(), Outlook {}, false)
  watch.expect_drawn()
  watch.turn()
  watch.expect_drawn()

  watch.tab.click("Close")
  tap_over(watch.tab, open_field)
  skip(watch.tab, 250ms)
  expect is_violet(color_over(watch.tab, moonlit_side(open_field)))
}

test "a tree's parent is brought into sight, and the land goes back when the card closes" {
  set_time_limit(12m)
  var watch = Watch(320, 568)
  trees = watch.twin().woods.trees
  mango = watch.twin().woods.tree_at(her_mango) else panic("she planted it")
  child = trees
      .filter(tree => tree.origin is :wild(_, seed) and seed.parent == mango)
      .max_by(tree => tree.at.x)
    else panic("it has borne seeds")
  tap_over(watch.tab, child.at)
  watch.subject = picking.subject_at(watch.twin(), child.at.point(), Outlook {}, false)
  watch.pass_frame()
  watch.tab.click("its parent")
  expect cards(watch.tab) == ["Her mango"]
  watch.subject = :tree(mango)
  watch.expect_drawn()

  // With no card, the land is back in the middle of the window.
  watch.tab.press("escape")
  skip(watch.tab, 250ms)
  expect is_gold(color_over(watch.tab, moonlit_side(her_mango)))
}

test "a view that's been moved stays put, until the next bat is followed" {
  set_time_limit(12m)
  var watch = Watch(390, 780)
  id = watch.follow_a_bat()
  watch.pass_frame()

  watch.tab.press("+")
  watch.lens.roam(
    gestures.key(KeyEvent { key: "+", target_is_self: true }, 390.0, 780.0) else panic("+ zooms in")
  )
  watch.tab.point_at(css("canvas"), 200.0, 520.0)
  watch.tab.pointer_down()
  watch.tab.point_at(css("canvas"), 200.0, 20.0)
  watch.tab.pointer_up()
  watch.lens.roam(Motion { x: 200.0, y: 20.0, dy: -500.0 })

  // The bat is off the top of the screen, and seconds later the stream is still where it was put.
  watch.subject = none
  for _ in 0..8 { watch.pass_frame() }
  watch.draw_frame()
  expect watch.place_of(watch.twin().bats[id].flight.at).1 < 0.0
  for south in [300, 500] {
    (x, y, _) = watch.place_of(vec2(land.stream_x(F32(south)), F32(south)))
    (water, bank) =
      (watch.tab.color_at(css("canvas"), x, y), watch.tab.color_at(css("canvas"), x, y + 30.0))
    expect water.b > bank.b + 15
  }

  watch.subject = :bat(id)
  _ = watch.follow_a_bat()
  watch.expect_drawn()
}

// The pixel that this number's line leads to.
fn tree_numbered(tab: BrowserTab, number: Int) -> (F64, F64) {
  label = tab.bounding_box(css(".stop-numbers text", text: "{number}"))
  [x1, y1, x2, y2] = ["x1", "y1", "x2", "y2"].map(
    end => tab.attribute(css(".stop-numbers line:nth-of-type({number})"), end)?.to_float()
      else panic("it's a line")
  ) else panic("it has two ends")
  expect label.overlaps(BoundingBox { x: x2 - 1.0, y: y2 - 1.0, width: 2.0, height: 2.0 })
  (x1, y1)
}

fn skips_stop_two(flier: Bat) -> Bool {
  flier.memory.trial is not none and flier.change == :skip(1)
}

test "when the card says that a bat is skipping stop 2, the tree that it leaves out is numbered 2" {
  set_time_limit(20m)
  (width, height) = each((320, 568), (667, 375))
  var watch = Watch(width, height)
  while not watch.twin().bats.any(skips_stop_two) { watch.pass_frame() }

  var id = watch.follow_a_bat()
  while not skips_stop_two(watch.twin().bats[id]) { id = watch.follow_a_bat() }
  memory = copy watch.twin().bats[id].memory
  left_out =
    memory.kept.first_where(stop => not memory.tonight().has(stop)) else panic("it skips one")

  // The numbers go with the land as it slides.
  for _ in 0..8 {
    watch.pass_frame()
    expect watch.tab.texts(css(".tonight")) == ["Tonight it tries skipping stop 2."]
    expect watch.tab.texts(css(".stop-numbers text")) == watch.tab.texts(css(".fruits b"))
    for place, stop in memory.kept {
      (x, y, _) = watch.place_of(watch.twin().woods.trees[stop].at.point())
      numbered = tree_numbered(watch.tab, if stop == left_out { 2 } else { place + 1 })
      expect (numbered.0 - x).abs() < 1.0 and (numbered.1 - y).abs() < 1.0
    }
  }

  watch.tab.press("escape")
  expect watch.tab.count(css(".stop-numbers")) == 0
}

fn is_card_clear_of_toasts(tab: BrowserTab) -> Bool {
  card = tab.bounding_box(css(".story"))
  tab.bounding_boxes(css(".story, .toast")).count(box => box.overlaps(card)) == 1
}

test "on a phone, no toast covers the card or its bat while she plants and the forests meet" {
  set_time_limit(20m)
  (width, height) = each((320, 568), (667, 375))
  var watch = Watch(width, height), most_toasts = 0
  _ = watch.follow_a_bat()
  watch.tab.press("f")
  watch.tab.press("f")
  watch.speed = 16
  while watch.twin().night() < 28 {
    watch.pass_frame()
    expect is_card_clear_of_toasts(watch.tab)
    most_toasts = max(most_toasts, watch.tab.count(css(".toast")))
  }

  expect most_toasts == 3 and watch.tab.has_text(css(".toasts"), "The two forests have met.")
  watch.expect_drawn()
}

test "four toasts keep off a long card, in any window from a small phone's up" {
  set_time_limit(12m)
  tab = open_undrawn(800, 500)
  hurry_to(tab, "Early summer of year 4")

  // Two taps in the stream each get a toast, and going back gets a warning that isn't replaced.
  tab.set_storage_full(true)
  go_back_to(tab, 9)
  for _ in 0..2 { tap_over(tab, Spot { x: 750, y: 600 }) }
  for key in ["b", "b", "b"] { tab.press(key) }
  expect tab.count(css(".fruits b")) >= 5 and tab.count(css(".toast")) == 4
  for width in [320, 390, 539, 540, 667, 760, 761, 900, 1280] {
    for height in [375, 480, 481, 568, 667, 860, 861] {
      if width < 667 and height < 568 { continue }
      tab.resize(width, height)
      expect is_card_clear_of_toasts(tab) and has_room(width, height, covers_of(tab))
    }
  }
}

test "in any window, a card and three toasts leave room to see a bat" {
  set_time_limit(12m)
  tab = open_undrawn(1280, 800)

  // These taps are in the stream, and each gets a toast.
  for key in ["shift+left", "shift+left", "t", "t", "t", "b"] { tab.press(key) }
  expect tab.count(css(".toast")) == 3
  for width in [320, 390, 480, 539, 540, 667, 760, 761, 1024] {
    for height in [240, 320, 400, 480, 481, 568, 667, 780, 860, 861] {
      tab.resize(width, height)
      card = tab.bounding_box(css(".story"))
      expect card.y + card.height <= F64(height)
      expect tab.bounding_boxes(css(".panel")).count(panel => panel.overlaps(card)) == 1
      expect has_room(width, height, covers_of(tab))
    }
  }
}

fn has_room(width: Int, height: Int, covers: [BoundingBox]) -> Bool {
  for y in 0..height by 4 {
    for x in 0..width by 4 {
      square = BoundingBox { x: F64(x), y: F64(y), width: 56.0, height: 56.0 }
      if is_in_sight(square, F64(width), F64(height), covers) { return true }
    }
  }

  false
}
