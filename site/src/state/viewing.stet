// How the pasture is being looked at: which part of it shows, and whose card is open.
import shading
import extra/gestures { Motion }
import ../clearing { Cover }
import ../picking
import ../picture/restorer { Restorer }
import ../picture/scene { Outlook }
import ../picture/spotlight { Subject }
import ../picture/trails { Trails }
import ../rules/fruit { Fruit }
import ../rules/land { Spot }
import ../rules/world { World }
import ./clock
import ./visit

pub var outlook = Outlook {}
pub live has_card = @outlook.has_card()

// The view keeps a card's bat or tree in sight, until the visitor moves it.
var has_moved_since_pick = false
pub live watched = if @has_moved_since_pick { none } else { @outlook.subject }

// ## The picture

// Moves what's only for show: the daylight, the wind and the restorer.
pub fn animate(seconds: F64) {
  @outlook.daylight = shading.mix(@outlook.daylight, clock.pace.daylight, F32(seconds) * 4)
  @outlook.seconds += seconds
  @outlook.walker.walk(visit.pasture.woods.trees, F32(seconds) * F32(clock.pace.speed))
}

pub fn extend_trails(shown: World) { @outlook.trails.extend(shown) }

pub fn toggle_rounds() { @outlook.shows_rounds = not @outlook.shows_rounds }

// The pasture has been put at another moment, where the last one's card and trails don't belong.
pub fn arrive() {
  pick(none)
  (@outlook.trails, @outlook.walker) = (Trails(), Restorer.among(visit.pasture.woods.trees))
}

// Nothing of the view is kept for a new pasture.
pub fn reset() { @outlook = Outlook {} }

// ## Which part shows

pub fn fit_window() {
  (width, height) = Window.size()
  @outlook.lens.resize(F64(width), F64(height))
}

pub fn move_view(motion: Motion) {
  if @has_card { @outlook.lens.roam(motion) } else { @outlook.lens.follow(motion) }
  @has_moved_since_pick = true
}

pub fn keep_in_sight(subject: Subject, covers: [Cover]) {
  (center, radius) = subject.ring(visit.pasture)
  @outlook.lens.keep_in_sight(center, radius, covers)
}

// ## The card

pub fn pick(subject: Subject?) {
  (@outlook.subject, @has_moved_since_pick) = (subject, false)
  if subject is none { @outlook.lens.settle() }
}

pub fn follow_a_bat() {
  pick(:bat(picking.next_bat(visit.pasture.bats, @outlook.subject)))
}

// ## The next sapling

pub fn choose_sapling(kind: Fruit) {
  @outlook.sapling = kind
  pick(none)
}

pub fn mark_planting_spot(at: Spot?) { @outlook.planting_spot = at }
