// The pasture that's being played, and all that the visitor can do to it.
import widgets/toasts
import ../rules/fruit { Fruit }
import ../rules/land { Spot }
import ../rules/notes { Keep, Notes }
import ../rules/tries { Bookmark, Try }
import ../rules/woods { Refusal }
import ./clock
import ./keeping
import ./reopening
import ./viewing

pub var her_notes = Notes(Try.opening(1))
pub live pasture = @her_notes.current.now.pasture
pub live progress = @her_notes.current.now.latest_survey()
pub live saplings_left = @pasture.woods.saplings_left(@pasture.night())
pub live has_more_to_plant = @her_notes.current.plantings.size < woods.most_saplings
pub live is_left_to_her = @her_notes.current.is_left_to_her

// Someone who has only watched has nothing to save.
var is_worth_saving = false

pub fn step() {
  planted = @her_notes.play()
  is_dusk = @her_notes.current.now.is_dusk()
  viewing.extend_trails(@her_notes.current.now.pasture)
  if planted is some(kind) { toasts.show("The restorer has planted a {kind.name}.") }
  if is_dusk {
    for milestone in @her_notes.current.now.news() {
      toasts.show(milestone.news, kind: :success, duration: 9s)
    }
  }

  if @is_worth_saving and (is_dusk or planted is not none) { keeping.save(@her_notes) }
}

// The visitor has just had a hand in this pasture.
fn save_from_now_on() {
  @is_worth_saving = true
  keeping.save(@her_notes)
}

// ## Planting

// The visitor's sapling takes the planting over from her. If it can't go there, this says why.
pub fn plant(at: Spot, kind: Fruit) {
  @her_notes.plant(at, kind) catch refusal { return toasts.show(excuse_for(refusal)) }
  leave_to_her(false)
  save_from_now_on()
}

table excuse_for(refusal: Refusal) -> Str {
  :no_saplings => "Her basket is empty."
  :not_pasture => "She can only plant in the open pasture."
  :crowded     => "That's too close to another tree."
}

pub fn leave_to_her(is_left: Bool) { @her_notes.leave_to_her(is_left) }

// ## Going to another moment, or another pasture

pub fn go_back(to: Bookmark, kept: Keep) {
  @her_notes.go_back(to, kept)
  arrive()
  save_from_now_on()
}

pub fn switch_tries() {
  @her_notes.switch()
  arrive()
  save_from_now_on()
}

// Takes up the tries that have been grown again from a save.
pub fn resume(take reopened: Notes) {
  (@her_notes, @is_worth_saving) = (reopened, true)
  arrive()
}

fn arrive() {
  clock.pause()
  viewing.arrive()
}

// This time nothing has been planted, so every sapling is the visitor's to place.
pub fn start_over() {
  @her_notes = Notes(Try(Random.below(1_000_000)))
  viewing.reset()
  clock.reset_pace()
  reopening.give_up()
  keeping.forget()
  save_from_now_on()
}
