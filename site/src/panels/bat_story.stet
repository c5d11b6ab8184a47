// What a bat's card says: its round, the change that it's trying, what it has learned, and its
// seeds.
import ../rules/changes { Change }
import ../rules/fruit { Fruit }
import ../rules/memory { Lesson, Yield }
import ../rules/woods { Tree }
import ../state/visit

pub view BatStory(id: Size) {
  live flier = visit.pasture.bats[id]
  live stops = @flier.memory.kept.map(stop => visit.pasture.woods.trees[stop].fruit)
  live seeds = visit.pasture.woods.guts[id].seeds.map(seed => seed.fruit)

  <h2>"Bat {id + 1}, of the {@flier.home.name} cave"</h2>
  <Fruits label="Its round" kinds={@stops} is_numbered={true}/>
  <p class="tonight" class.trial={@flier.memory.trial is not none}>
    if @flier.activity is :asleep {
      "It's asleep."
    } else if @flier.memory.trial is not none and @flier.change is some(change) {
      "Tonight it tries {describe_change(change, visit.pasture.woods.trees)}."
    } else {
      "Tonight it keeps to that round."
    }
  </p>
  if @flier.lesson is some(lesson) { <p class="lesson">{describe_lesson(lesson)}</p> }
  <Fruits label="Seeds inside, oldest first" kinds={@seeds}/>
  <small class="legend">
    "White lines are its round. " <span class="trial">"Gold"</span>
    " ones are new tonight, and faint ones are left out."
  </small>
}

view Fruits(label: Str, kinds: [Fruit], is_numbered: Bool = false) {
  <div>
    <small>{label}</small>
    <ol class="fruits" aria-label={label}>
      for place, kind in kinds key place {
        <li class="fruit-{kind.name}">
          if is_numbered { <b>{place + 1}</b> " " }
          {kind.name}
        </li>
      }
    </ol>
  </div>
}

fn describe_change(change: Change, trees: [Tree]) -> Text {
  match change {
    :add(tree) => "an extra stop, at a {trees[tree].fruit.name}"
    :trade(place, tree) => "a {trees[tree].fruit.name} instead of stop {place + 1}"
    :skip(place) => "skipping stop {place + 1}"
    :reorder(place) => "swapping stops {place + 1} and {place + 2}"
  }
}

fn describe_lesson(lesson: Lesson) -> Text {
  match lesson {
    :usual(usual) => "Its last flight gave {per_kilometer(usual).to_fixed(1)} fruits a km."
    :kept(tried, usual) => "It kept its last change, which gave {contrast(tried, usual)}."
    :given_up(tried, usual) => "It dropped its last change, which gave {contrast(tried, usual)}."
    :bare_stop(_) => "It dropped its last change, since the new stop had no fruit for it."
  }
}

// It shows as many decimals as it takes to tell the two apart, so that a win never looks a tie.
fn contrast(tried: Yield, usual: Yield) -> Text {
  (latest, earlier) = (per_kilometer(tried), per_kilometer(usual))
  var decimals = 1
  while latest != earlier and latest.to_fixed(decimals) == earlier.to_fixed(decimals) {
    decimals += 1
  }

  "{latest.to_fixed(decimals)} fruits a km against {earlier.to_fixed(decimals)}"
}

fn per_kilometer(night: Yield) -> F64 { F64(night.fruits) * 1000.0 / F64(night.meters) }

expect describe_change(:reorder(0), []) == "swapping stops 1 and 2"

expect describe_lesson(:kept(Yield { fruits: 9, meters: 2000 }, Yield { fruits: 3, meters: 3000 }))
  == "It kept its last change, which gave 4.5 fruits a km against 1.0."

expect describe_lesson(
  :given_up(Yield { fruits: 0, meters: 2000 }, Yield { fruits: 3, meters: 1500 })
) == "It dropped its last change, which gave 0.0 fruits a km against 2.0."

expect describe_lesson(:kept(Yield { fruits: 9, meters: 2995 }, Yield { fruits: 9, meters: 3000 }))
  == "It kept its last change, which gave 3.01 fruits a km against 3.00."

test "the figures on a card are in the same order as the yields" (
  fruits: u8,
  ticks: u8,
  farther: i8,
) {
  usual = Yield { fruits, meters: 2000 + u32(ticks) * 5 }
  tried = Yield { fruits, meters: u32(Int(usual.meters) + farther) }
  is_better = fruits > 0 and farther < 0
  told = describe_lesson(if is_better { :kept(tried, usual) } else { :given_up(tried, usual) })
  figures = told[..told.size - 1].split(' ').list().filter_map(word => word.to_float())
  expect (figures[0] > figures[1]) == is_better
  expect (figures[0] < figures[1]) == (fruits > 0 and farther > 0)
}
