// What's saved of the two tries, and how they're grown again from it. A save has no tree or bat in
// it, only what was planted and when, so it can't bring in anything that the rules wouldn't.
import json { Json }
import ./calendar
import ./notes { Notes }
import ./tries { Planting, Try }

// `tick` is how far the try had come, and she mowed for the last `mown_ticks` of that. mowing.stet
// says why they're counted from the end.
pub data Recipe is Json {
  plantings: List<Planting>,
  tick: Size,
  is_left_to_her: Bool,
  mown_ticks: Size = 0,
}

pub data Save { seed: Int, current: Recipe, earlier: Recipe? }

Save is Json { is_saved = true }

fn Recipe.of(saved: Try) -> Recipe {
  Recipe {
    plantings: saved.plantings,
    tick: saved.tick(),
    is_left_to_her: saved.is_left_to_her,
    mown_ticks: saved.tick() - saved.mown_from,
  }
}

fn Recipe.mown_from(self) -> Int { Int(@tick) - @mown_ticks }

pub fn Save.of(her_notes: Notes) -> Save {
  Save {
    seed: her_notes.current.seed,
    current: Recipe.of(her_notes.current),
    earlier: her_notes.earlier.map(other => Recipe.of(other)),
  }
}

// Two tries that are saved alike have every tree, bat, seed and figure alike, and all that's to
// come.
pub proof fn nothing_is_left_out(one: Notes, other: Notes) {
  require Save.of(one) == Save.of(other)
  claim is_alike(one.current, other.current)
  claim (one.earlier is none) == (other.earlier is none)
  claim if one.earlier is some(ours) and other.earlier is some(theirs) { is_alike(ours, theirs) }
}

spec fn is_alike(one: Try, other: Try) -> Bool {
  identical(one.now, other.now)
    and one.plantings == other.plantings
    and one.mown_from == other.mown_from
    and one.is_left_to_her == other.is_left_to_her
}

pub fn write(her_notes: Notes) -> Text {
  claim json.try_decode<Save>(result) == Save.of(her_notes)

  json.encode(Save.of(her_notes))
}

// The save can't be read, or has a sapling or some mowing that couldn't have been there and then.
pub data BadSave {}

// One try, on its way to being what its recipe says.
type Replay { recipe: Recipe, grown: Try }
  claim @grown.is_left_to_her == @recipe.is_left_to_her
  claim @grown.plantings.size <= @recipe.plantings.size
  claim @grown.plantings == @recipe.plantings[..@grown.plantings.size]
  claim @grown.mown_from == min(@grown.tick(), @recipe.tick - @recipe.mown_ticks)

fn Replay.new(seed: Int, take recipe: Recipe) -> Replay {
  if recipe.mown_ticks > recipe.tick { fail BadSave {} }
  var grown = Try(seed)
  grown.leave_to_her(recipe.is_left_to_her)
  Replay { recipe, grown }
}

fn Replay.is_done(self) -> Bool {
  @grown.tick() == @recipe.tick and @grown.plantings.size == @recipe.plantings.size
}

// Makes the next planting if it's due, and otherwise lets a tick go by.
fn Replay.step(edit self) {
  now = @grown.tick()
  if @recipe.plantings.get(@grown.plantings.size) is some(next) {
    if not (now <= next.tick <= @recipe.tick) { fail BadSave {} }
    if next.tick == now {
      @grown.plant(next.at, next.fruit) catch _ { fail BadSave {} }
      return
    }
  }

  if now < @recipe.mown_from() { @grown.step_unmown() } else if now < @recipe.tick { @grown.step() }
}

// Both tries, which are grown a little at a time so that the page can show how far they've come.
pub type Regrowth { current: Replay, earlier: Replay? }
  claim if @earlier is some(other) { other.grown.seed == @current.grown.seed }

spec fn Regrowth.save(self) -> Save {
  Save { seed: @current.grown.seed, current: @current.recipe, earlier: @earlier?.recipe }
}

pub fn Regrowth.new(text: Str) -> Regrowth {
  claim if succeeds { json.try_decode<Save>(text) == result.save() }

  save = json.try_decode<Save>(text) else fail BadSave {}
  Regrowth {
    current: Replay(save.seed, save.current),
    earlier: save.earlier.map(recipe => Replay(save.seed, recipe)),
  }
}

// Grows each try by about a night, and returns them once they're both whole.
pub fn Regrowth.advance(edit self) -> Notes? {
  claim @save() == old @save()
  claim if succeeds and result is some(whole) { Save.of(whole) == @save() }

  for _ in 0..calendar.ticks_per_night {
    @current.step()
    if edit @earlier is some(other) { other.step() }
  }

  if not @current.is_done() or (@earlier is some(other) and not other.is_done()) { return none }
  Notes(@current.grown, earlier: @earlier.map(other => other.grown))
}

pub fn Regrowth.percent_done(self) -> Int {
  done = Int(@current.grown.tick()) + (@earlier?.grown.tick() else 0)
  wanted = Int(@current.recipe.tick) + (@earlier?.recipe.tick else 0)
  done * 100 / max(wanted, 1)
}
