import ./fruit { Fruit }
import ./helpers/checking { intruders, is_same }
import ./helpers/fixed_saves { mown_two_against_nine, two_against_nine }
import ./helpers/playing { hers_until_year_five, play_until }
import ./land { Spot }
import ./notes { Keep }

fn reopen(text: Str) -> Notes {
  var regrowth = Regrowth(text), percent = 0
  loop {
    if regrowth.advance() is some(whole) { return whole }
    expect percent <= regrowth.percent_done() <= 100
    percent = regrowth.percent_done()
  }
}

test "a save as this version writes it gives both tries, which play on as if never closed" {
  set_time_limit(2m)
  var played = hers_until_year_five()
  played.go_back(:before(2), :current)
  _ = play_until(edit played, 48)
  expect write(played) == mown_two_against_nine

  var reopened = reopen(mown_two_against_nine)
  expect fingerprint(reopened.current) == (273, 223_126_049, 80_998, 12_880)
  for _ in 0..2 {
    expect play_until(edit reopened, 50) == play_until(edit played, 50)
    expect is_same(reopened.current, played.current)
    expect is_same(reopened.current.back_at(:before(1)), played.current.back_at(:before(1)))
    reopened.switch()
    played.switch()
  }
}

// The count of trees, and sums over their places, the bats' rounds and the seeds that have fallen.
fn fingerprint(told: Try) -> (Int, Int, Int, Int) {
  (forest, bats) = (told.now.pasture.woods, told.now.pasture.bats)
  (
    forest.trees.size,
    forest.trees.sum(tree => Int(tree.at.x) * 1000 + tree.at.y),
    bats.sum(flier => flier.memory.kept.sum()),
    forest.guts.sum(gut => gut.dropped),
  )
}

// These figures were taken from the version that wrote the save, so don't bring them up to date.
test "a save from before there were glades gives the forests that it had, and so does going back" {
  set_time_limit(2m)
  reopened = reopen(two_against_nine)
  nine = reopened.earlier else panic("it has two tries")
  expect fingerprint(reopened.current) == (298, 243_419_980, 84_505, 13_157)
  expect fingerprint(nine) == (552, 434_437_045, 119_880, 10_587)
  expect fingerprint(nine.back_at(:before(8))) == (448, 358_154_211, 85_220, 7166)
  expect fingerprint(nine.back_at(:before(2))) == (168, 128_074_626, 15_783, 583)
}

test "she mows in a save from before glades once it's played, and it reopens as it was then" {
  set_time_limit(4m)
  var played = reopen(two_against_nine)
  played.switch()
  expect intruders(played.current) > 40

  bookmark: tries.Bookmark? = each(none, :before(4))
  if bookmark is some(to) {
    played.go_back(to, :current)
    played.leave_to_her(true)
  }

  (standing, night) =
    (played.current.now.pasture.woods.trees.size, played.current.now.pasture.night())
  _ = play_until(edit played, night + 8)
  expect played.current.now.pasture.woods.trees.size > standing + 50
  expect intruders(played.current, from: standing) == 0

  reopened = reopen(write(played))
  expect is_same(reopened.current, played.current)
  expect is_same(reopened.earlier, played.earlier else panic("it has two tries"))
}

test "a save that's made as she plants doesn't give her that turn again" {
  var played = Notes(Try.opening(1))
  while played.play() is none {}
  var reopened = reopen(write(played))
  expect reopened.current.is_left_to_her and reopened.play() is none
}

type Deed =
  | wait(ticks: u8)
  | wait_for_dusk
  | plant(east: u8, south: u8, kind: Fruit)
  | leave_to_her(Bool)
  | go_back(place: u8, kept: Keep)
  | switch

fn carry_out(edit played: Notes, deed: Deed) {
  match deed {
    :wait(ticks) => for _ in 0..ticks { _ = played.play() }
    :wait_for_dusk => _ = play_until(edit played, played.current.now.pasture.night() + 1)
    :plant(east, south, kind) => played.plant(
      Spot { x: 300 + i16(east) * 4, y: i16(south) * 4 },
      kind,
    ) catch _ {}
    :leave_to_her(is_left) => played.leave_to_her(is_left)
    :go_back(number, kept) => {
      place = Size(number) % (played.current.plantings.size + 1)
      played.go_back(if place == 0 { :start } else { :before(place - 1) }, kept)
    }
    :switch => if played.earlier is not none { played.switch() }
  }
}

test "whatever the visitor has done, reopening gives both tries as they were" (
  seed: u16,
  unmown_ticks: u8,
  deeds: [Deed; 12],
) {
  set_time_limit(4m)
  var begun = Try(seed)
  for _ in 0..unmown_ticks { begun.step_unmown() }

  var played = Notes(begun)
  for deed in deeds { carry_out(edit played, deed) }
  reopened = reopen(write(played))
  expect is_same(reopened.current, played.current)
  expect if played.earlier is some(other) {
    is_same(reopened.earlier, other)
  } else {
    reopened.earlier is none
  }
}

test "a save that's cut short anywhere is refused" {
  for length in 0..two_against_nine.size {
    expect Regrowth(two_against_nine[..length]) fails BadSave {}
  }
}

fn fig(tick: Size, x: i16) -> Planting { Planting { tick, at: Spot { x, y: 500 }, fruit: :fig } }

const six_figs: List<Planting> = [400, 450, 500, 550, 600, 650].map(x => fig(0, i16(x)))

const unfair_plantings: List<List<Planting>> = [
  [fig(10, 750)],              // In the stream.
  [fig(10, 200)],              // In the old forest.
  [fig(10, 32_767)],           // Off the land.
  [fig(0, 500), fig(5, 523)],  // Too close together.
  [fig(9, 500), fig(8, 600)],  // Out of order.
  [fig(901, 500)],             // Later than the try has come.
  six_figs + [fig(900, 950)],  // One too many for the first year.
]

test "a save is refused if either of its tries has a sapling that breaks a rule" {
  fair = Recipe { plantings: six_figs, tick: 900, is_left_to_her: false }
  expect reopen(json.encode(Save { seed: 1, current: fair, earlier: fair })).marks().is_empty()

  unfair = Recipe { ..fair, plantings: each(unfair_plantings) }
  expect reopen(json.encode(Save { seed: 1, current: unfair, earlier: fair })) fails BadSave {}
  expect reopen(json.encode(Save { seed: 1, current: fair, earlier: unfair })) fails BadSave {}
}

test "a save is refused if she has mown for longer than its try has run" {
  (was, now) = each((":40320\}", ":40321\}"), (":26880\}", ":26881\}"), (":26880\}", ":-1\}"))
  expect Regrowth(mown_two_against_nine.replace(was, now)) fails BadSave {}
}

test "a save with a fruit or a time that there's no such thing as is refused" {
  (was, now) = each(("palm", "pear"), (":40320", ":-1"), (":40320", ":1e30"), ("seed", "sowing"))
  expect Regrowth(two_against_nine.replace(was, now)) fails BadSave {}
}
