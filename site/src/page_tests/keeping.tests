// Tests of saving the pasture in the browser, and of reopening it.
import test_tabs { BrowserTab, becomes_true, css, open_tab, wait }
import ../rules/helpers/fixed_saves { two_against_nine }
import ../rules/helpers/playing { hers_until_year_five, play_until }
import ../rules/land { Spot }
import ../rules/notes { Notes }
import ../rules/woods
import ./helpers/opening { open_save, open_undrawn, reopen, save_key }
import ./helpers/pasture { open_field }
import ./helpers/pointing { tap_over }
import ./helpers/reading {
  bat_cards, figures, is_paused_with_nothing_open, left_in_basket, readout, saplings,
}
import ./helpers/working { go_back_to, hurry_to, left_until_year_five, start_over }

with test_tabs

const cannot_save = "This browser can't save the pasture."
const cannot_open = "The saved pasture couldn't be opened."

// Each step of the cross is 32 meters, and it starts near the stream's east bank.
fn plant_further_east(tab: BrowserTab) {
  for pressed in ["shift+right", "shift+right", "t"] { tab.press(pressed) }
}

fn is_the_opening(tab: BrowserTab) -> Bool {
  figures(tab)[0] == "late summer of year 1"
    and tab.is_visible("Pause")
    and tab.is_checked("Leave it to her")
    and left_in_basket(tab) == "4 saplings left."
}

// The figures have to be those of this try.
fn expect_shown(tab: BrowserTab, twin: Notes) {
  (pasture, found) = (twin.current.now.pasture, twin.current.now.latest_survey())
  expect figures(tab)[1..] == [
    "{pasture.woods.trees.count(woods.is_wild)}",
    "{found.shaded_percent}%",
    "{found.gap} m",
    "{found.crossing} of {pasture.bats.size}",
  ]
}

test "a reload resumes both tries at the last dusk, and they grow on as they would have" {
  set_time_limit(20m)
  tab = left_until_year_five(800, 500)
  go_back_to(tab, 3)
  hurry_to(tab, "Early spring of year 7")
  before = readout(tab)
  reopen(tab)
  expect tab.browser_messages().is_empty() and is_paused_with_nothing_open(tab)
  expect readout(tab) == before and not tab.is_checked("Leave it to her")
  expect tab.count(css(".toast")) == 0

  var twin = hers_until_year_five()
  twin.go_back(:before(2), :current)
  _ = play_until(edit twin, 48)
  expect_shown(tab, twin)

  // A year is 28 frames, so the last one ends at a dusk.
  wait(1s)
  hurry_to(tab, "Early spring of year 8")
  _ = play_until(edit twin, 56)
  expect_shown(tab, twin)

  start_over(tab)
  (fresh, bats) = (readout(tab), bat_cards(tab))
  reopen(tab)
  expect readout(tab) == fresh and bat_cards(tab) == bats
  tab.press("n")
  expect saplings(tab).is_empty() and not tab.is_visible("Switch tries")
}

test "a save from before glades has all of its wild trees, and keeps them when it's saved again" {
  set_time_limit(8m)
  tab = open_tab("/")
  open_save(tab, two_against_nine)
  tab.press("n")
  expect tab.is_visible("By early spring of year 5: 12% shaded, against 56% on the earlier try.")
  tab.click("Switch tries")
  before = readout(tab)
  reopen(tab)
  expect readout(tab) == before and tab.count(css(".toast")) == 0
}

test "someone who has only watched gets the opening again" {
  set_time_limit(12m)
  tab = left_until_year_five(800, 500)
  expect tab.stored_keys(:local).is_empty()
  tab.reload()
  expect is_the_opening(tab) and tab.browser_messages().is_empty()
}

test "her plantings are saved once the visitor has gone back, and no news is repeated" {
  set_time_limit(12m)
  tab = left_until_year_five(800, 500)
  go_back_to(tab, 3)
  tab.click("Leave it to her")
  tab.click("1×")
  wait(250ms)
  reopen(tab)
  expect left_in_basket(tab) == "3 saplings left."
  expect tab.is_checked("Leave it to her") and is_paused_with_nothing_open(tab)

  tab.press("n")
  tab.click("Switch tries")
  reopen(tab)
  hurry_to(tab, "Early summer of year 5")
  expect tab.count(css(".toast")) == 0
}

test "a planting, a going back and a switch are each saved at once, and nothing is asked" {
  set_time_limit(12m)
  tab = open_undrawn(1280, 800)
  plant_further_east(tab)
  reopen(tab)
  expect left_in_basket(tab) == "3 saplings left."
  expect not tab.is_checked("Leave it to her")

  go_back_to(tab, 2)
  reopen(tab)
  expect left_in_basket(tab) == "5 saplings left."

  tab.press("n")
  tab.click("Switch tries")
  reopen(tab)
  expect left_in_basket(tab) == "3 saplings left."
  expect tab.browser_messages().is_empty()
}

test "with the storage full, the page says so once, plays on, goes back, and asks before leaving" {
  set_time_limit(12m)
  tab = open_undrawn(800, 500)
  tab.set_storage_full(true)
  for at in [open_field, Spot { x: 1000, y: 400 }] { tap_over(tab, at) }
  expect tab.count(css(".toast"), showing: cannot_save) == 1
  wait(10s)
  hurry_to(tab, "Early winter of year 1")
  go_back_to(tab, 4)
  expect left_in_basket(tab) == "3 saplings left."
  expect not tab.is_visible(cannot_save)

  tab.reload()
  expect tab.browser_messages() == ["Leave site?"]
}

test "the browser stops asking once a save has worked again" {
  set_time_limit(12m)
  tab = open_undrawn(1280, 800)
  for is_full in [true, false] {
    tab.set_storage_full(is_full)
    plant_further_east(tab)
  }

  reopen(tab)
  expect tab.browser_messages().is_empty()
  expect left_in_basket(tab) == "2 saplings left."
}

test "starting over forgets the save, even if the new pasture can't be saved" {
  set_time_limit(12m)
  tab = open_undrawn(1280, 800)
  plant_further_east(tab)
  tab.set_storage_full(true)
  start_over(tab)
  expect tab.stored(:local, save_key) is none
}

test "a save that's cut short, or has a sapling in the stream, gives the opening and a message" {
  set_time_limit(4m)
  broken = each(
    two_against_nine.first_bytes(200),
    two_against_nine.replace(`"x":900,"y":420`, `"x":750,"y":500`),
  )

  tab = open_tab("/")
  open_save(tab, broken)
  expect is_the_opening(tab) and tab.is_visible(cannot_open)
}

test "a long wait shows its progress, takes no keys, and can be ended by starting over" {
  set_time_limit(4m)
  saved = two_against_nine.replace(":40320", ":268800")
  tab = open_tab("/")
  open_save(tab, saved, waits: false)
  expect becomes_true(5s, () => tab.is_visible("Growing your pasture again: 3%"))
  for pressed in ["n", "b", "t", "t"] { tab.press(pressed) }
  expect tab.count(css("dialog, .alert")) == 0 and tab.stored(:local, save_key) == saved

  start_over(tab)
  wait(5s)
  expect figures(tab)[0] == "early spring of year 1" and tab.count(css(".waiting")) == 0
  expect left_in_basket(tab) == "6 saplings left."
}

test "the question about starting over outlasts the wait" {
  set_time_limit(4m)
  tab = open_tab("/")
  open_save(tab, two_against_nine, waits: false)
  tab.click("Start over")
  wait(5s)
  tab.click("Cancel")
  expect figures(tab)[0] == "early spring of year 7"
}

test "two tabs play on separately, and the last to save wins, whole" {
  set_time_limit(12m)
  (first, second) = (open_undrawn(1280, 800), open_undrawn(1280, 800))
  plant_further_east(first)
  expect is_the_opening(second)
  go_back_to(second, 1)
  plant_further_east(first)
  expect left_in_basket(second) == "6 saplings left."

  reopen(second)
  expect readout(second) == readout(first)
  expect left_in_basket(second) == "2 saplings left."
}
