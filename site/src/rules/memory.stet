// What a bat has learned: the round that it keeps, and what that round last yielded.

pub const fewest_stops = 2
pub const most_stops = 6

// The trees that a bat feeds at, in the order that it visits them.
pub type Round = List<Size> where fewest_stops <= it.size <= most_stops

// What came of one night's flying.
pub data Yield { fruits: u32, meters: u32 }

// The two fractions are compared by cross-multiplying, so that no rounding can decide it.
fn Yield.beats(self, other: Yield) -> Bool {
  u64(@fruits) * other.meters > u64(other.fruits) * @meters
}

// A change is `given_up` for its yield, unless it had a `bare_stop`: a new one that gave no fruit.
pub type Lesson =
  | usual(Yield)
  | kept(tried: Yield, usual: Yield)
  | given_up(tried: Yield, usual: Yield)
  | bare_stop(tried: Yield)

// `trial` is a changed round that the bat is flying tonight.
pub type Memory {
  pub readonly kept: Round,
  pub readonly record: Yield? = none,
  pub readonly trial: Round? = none,
}
  // There's always something to compare a trial with.
  claim @trial is none or @record is not none

pub fn Memory.new(round: Round) -> Memory { Memory { kept: round } }

pub fn Memory.tonight(self) -> Round {
  claim result == (@trial else @kept)

  if @trial is some(changed) { changed } else { @kept }
}

pub fn Memory.try_out(edit self, changed: Round) {
  require @record is not none
  claim @trial == changed and @kept == old @kept and @record == old @record

  @trial = changed
}

// The bat is home. This is what tonight's round yielded, and `eaten` is what each of its stops
// gave. Nothing else changes the kept round.
pub fn Memory.learn(edit self, tonight: Yield, eaten: [Size]) -> Lesson {
  require eaten.size == @tonight().size

  // A change is kept if, and only if, any new stop fed it and it gave more fruit for each meter.
  claim if old @trial is some(changed) and old @record is some(usual) {
    if any place, stop in changed { not (old @kept).has(stop) and eaten[place] == 0 } {
      @kept == old @kept and @record == usual and result == :bare_stop(tonight)
    } else if tonight.fruits * usual.meters > usual.fruits * tonight.meters {
      @kept == changed and @record == tonight and result == :kept(tonight, usual)
    } else {
      @kept == old @kept and @record == usual and result == :given_up(tonight, usual)
    }
  }

  claim if old @trial is none {
    @kept == old @kept and @record == tonight and result == :usual(tonight)
  }

  claim @trial is none

  // A bat never trades its round for one where it went hungry, or flew farther for no more food.
  claim if tonight.fruits == 0 { @kept == old @kept }
  claim if old @record is some(usual)
      and tonight.fruits <= usual.fruits
      and tonight.meters >= usual.meters {
    @kept == old @kept
  }

  (some(changed), some(usual)) = (@trial.take(), @record) else {
    @record = tonight
    return :usual(tonight)
  }

  for place, stop in changed {
    if eaten[place] == 0 and not @kept.has(stop) { return :bare_stop(tonight) }
  }

  if not tonight.beats(usual) { return :given_up(tonight, usual) }
  (@kept, @record) = (changed, tonight)
  :kept(tonight, usual)
}
