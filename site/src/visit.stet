// The state of one visit to the page: the world, and how it's being watched.
import shading
import extra/gestures { Motion }
import widgets/toasts
import ./clearing { Cover }
import ./keeping
import ./picking
import ./picture/restorer { Restorer }
import ./picture/scene { Outlook }
import ./picture/spotlight { Subject }
import ./picture/trails { Trails }
import ./rules/calendar
import ./rules/fruit { Fruit }
import ./rules/land { Spot }
import ./rules/notes { Keep, Notes }
import ./rules/saves { Regrowth }
import ./rules/tries { Bookmark, Try }
import ./rules/woods { Refusal }

// Days are drawn more faintly at a faster pace, or the screen would flash.
pub table Pace | speed: Int | daylight: F32 {
  nights       | 1          | 1
  seasons      | 4          | 0.2
  years        | 16         | 0
}

pub var pace = Pace.nights
pub var is_paused = Window.matches_media("(prefers-reduced-motion: reduce)")
pub var her_notes = Notes(Try.opening(1))
pub var outlook = Outlook {}
pub live has_card = @outlook.has_card()
pub live pasture = @her_notes.current.now.pasture
pub live progress = @her_notes.current.now.latest_survey()
pub live saplings_left = @pasture.woods.saplings_left(@pasture.night())
pub live has_more_to_plant = @her_notes.current.plantings.size < woods.most_saplings
pub live is_left_to_her = @her_notes.current.is_left_to_her
pub var shows_notebook = false

// Someone who has only watched has nothing to save.
var is_worth_saving = false

// A saved pasture has to be grown again before it can be shown.
pub var is_reopening = keeping.load() is not none
pub var percent_regrown = 0

// The view keeps a card's bat or tree in sight, until the visitor moves it.
var has_moved_since_pick = false
pub live watched = if @has_moved_since_pick { none } else { @outlook.subject }

// There's no picture without a GPU, or until its first frame.
pub var is_land_drawn = false

// Where the pointer is in the window, since the land can move under it.
var pointer: (F64, F64)? = none

// The keyboard's pointer, in percent of the window. It shows until the mouse moves.
pub data Cross { across: Int = 50, down: Int = 50 }

pub var cross: Cross? = none

// It starts at a half, so that a frame that's slightly early or late still gets one tick.
var ticks_owed = 0.5

pub fn pass_time(frame_seconds: F64) {
  (width, height) = Window.size()
  @outlook.lens.resize(F64(width), F64(height))

  // No time passes in a pause, but a sapling that's planted then still has to get its lamps.
  seconds = if @is_paused or @shows_notebook { 0.0 } else { frame_seconds }
  @outlook.daylight = shading.mix(@outlook.daylight, @pace.daylight, F32(seconds) * 4)
  @outlook.seconds += seconds
  @outlook.walker.walk(@pasture.woods.trees, F32(seconds) * F32(@pace.speed))
  @ticks_owed += seconds * F64(calendar.ticks_per_second * @pace.speed)
  while @ticks_owed >= 1.0 {
    step()
    @ticks_owed -= 1.0
  }

  aimed_at = if @cross is some(shown) { some(pixel_of(shown)) } else { @pointer }
  @outlook.planting_spot = if aimed_at is some((x, y)) { planting_spot(x, y) } else { none }
}

fn step() {
  planted = @her_notes.play()
  is_dusk = @her_notes.current.now.is_dusk()
  @outlook.trails.extend(@her_notes.current.now.pasture)
  if planted is some(kind) { toasts.show("The restorer has planted a {kind.name}.") }
  if is_dusk {
    for milestone in @her_notes.current.now.news() {
      toasts.show(milestone.news, kind: :success, duration: 9s)
    }
  }

  if @is_worth_saving and (is_dusk or planted is not none) { keeping.save(@her_notes) }
}

pub fn set_land_drawn(is_drawn: Bool) { @is_land_drawn = is_drawn }

pub fn toggle_pause() { @is_paused = not @is_paused }

pub fn set_pace(chosen: Pace) { (@pace, @is_paused) = (chosen, false) }

// This time nothing has been planted, so every sapling is the visitor's to place.
pub fn start_over() {
  @her_notes = Notes(Try(Random.below(1_000_000)))
  @outlook = Outlook {}
  (@pace, @is_reopening) = (:nights, false)
  keeping.forget()
  save_from_now_on()
}

// ## Keeping the pasture

// The visitor has just had a hand in this pasture.
fn save_from_now_on() {
  @is_worth_saving = true
  keeping.save(@her_notes)
}

task reopen {
  run while @is_reopening

  await regrow(keeping.load() else "") catch _ {
    toasts.show("The saved pasture couldn't be opened.", kind: :warning, duration: 9s)
  }

  @is_reopening = false
}

// It rests after each night, so that the page can show its progress and hear Start over.
fn regrow(saved: Str) {
  var regrowth = Regrowth(saved)
  loop {
    if regrowth.advance() is some(whole) {
      @her_notes = whole
      @is_worth_saving = true
      return arrive()
    }

    @percent_regrown = regrowth.percent_done()
    await sleep(1ms)
  }
}

// ## The notebook

pub fn open_notebook() { @shows_notebook = true }

pub fn close_notebook() { @shows_notebook = false }

pub fn go_back(to: Bookmark, kept: Keep) {
  @her_notes.go_back(to, kept)
  arrive()
  save_from_now_on()
}

pub fn switch_tries() {
  @her_notes.switch()
  arrive()
  save_from_now_on()
}

// The pasture has been put at another moment, where the last one's card and trails don't belong.
fn arrive() {
  (@is_paused, @shows_notebook) = (true, false)
  pick(none)
  (@outlook.trails, @outlook.walker) = (Trails(), Restorer.among(@pasture.woods.trees))
}

// ## The pointer

pub fn move_view(motion: Motion) {
  if @has_card { @outlook.lens.roam(motion) } else { @outlook.lens.follow(motion) }
  @has_moved_since_pick = true
}

pub fn keep_in_sight(subject: Subject, covers: [Cover]) {
  (center, radius) = subject.ring(@pasture)
  @outlook.lens.keep_in_sight(center, radius, covers)
}

fn spot_at(x: F64, y: F64) -> Spot { Spot.under(@outlook.lens.point_at(x, y)) }

fn subject_at(x: F64, y: F64) -> Subject? {
  picking.subject_at(@pasture, @outlook.lens.point_at(x, y), @outlook, @is_paused)
}

// A tap on open ground plants only if no card is open, so that closing one can't waste a sapling.
fn planting_spot(x: F64, y: F64) -> Spot? {
  if not @has_card and subject_at(x, y) is none { spot_at(x, y) } else { none }
}

pub fn hover(x: F64, y: F64) { (@pointer, @cross) = ((x, y), none) }

pub fn end_hover() { @pointer = none }

pub fn tap(x: F64, y: F64) {
  claim if not old @is_land_drawn { Notes.plant never called and pick never called }

  if not @is_land_drawn { return }
  if planting_spot(x, y) is some(at) { plant(at) } else { pick(subject_at(x, y)) }
}

fn pixel_of(shown: Cross) -> (F64, F64) {
  (@outlook.lens.width * F64(shown.across) / 100.0, @outlook.lens.height * F64(shown.down) / 100.0)
}

pub fn move_cross(across: Int, down: Int) {
  from = @cross else Cross {}
  @cross = Cross {
    across: (from.across + across).clamp(0, 100),
    down: (from.down + down).clamp(0, 100),
  }
}

// If the cross is hidden this only shows it, so that nobody plants without seeing where.
pub fn tap_at_cross() {
  if @cross is some(shown) {
    (x, y) = pixel_of(shown)
    tap(x, y)
  } else {
    @cross = Cross {}
  }
}

pub fn pick(subject: Subject?) {
  (@outlook.subject, @has_moved_since_pick) = (subject, false)
  if subject is none { @outlook.lens.settle() }
}

pub fn follow_a_bat() {
  pick(:bat(picking.next_bat(@pasture.bats, @outlook.subject)))
}

pub fn toggle_rounds() { @outlook.shows_rounds = not @outlook.shows_rounds }

// ## Planting

pub fn choose(kind: Fruit) {
  @outlook.sapling = kind
  pick(none)
}

pub fn leave_to_her(is_left: Bool) { @her_notes.leave_to_her(is_left) }

// The visitor's sapling takes the planting over from her. If it can't go there, this says why.
fn plant(at: Spot) {
  @her_notes.plant(at, @outlook.sapling) catch refusal { return toasts.show(excuse_for(refusal)) }
  leave_to_her(false)
  save_from_now_on()
}

table excuse_for(refusal: Refusal) -> Str {
  :no_saplings => "Her basket is empty."
  :not_pasture => "She can only plant in the open pasture."
  :crowded     => "That's too close to another tree."
}
