// Tests of the page while the land isn't drawn, since there's no WebGPU or the GPU is lost.
import test_tabs { BrowserTab, css, open_tab, wait }
import ../rules/land { Spot }
import ../rules/notes { Notes }
import ../rules/saves
import ../rules/tries { Try }
import ./helpers/looking { color_over, is_gold, is_mostly, is_violet }
import ./helpers/opening { open_save, open_undrawn, open_world, save_key }
import ./helpers/pasture { her_mango, open_field }
import ./helpers/pointing { Hand, tap_at, tap_over }
import ./helpers/reading {
  advice, cards, left_in_basket, no_gpu, outcome, saved_fruits, tapping_advice,
}
import ./helpers/working { start_over }

with test_tabs

test "a browser without WebGPU is told so" { expect open_tab("/").is_visible(no_gpu) }

test "the world outlasts a lost GPU, and starting over clears it" {
  set_time_limit(12m)
  tab = open_world()
  tab.click("Pause")
  tap_over(tab, open_field)
  tab.lose_gpu(missing_for: 1s)
  wait(3s)
  expect is_mostly(tab, open_field, is_violet)
  expect is_gold(color_over(tab, Spot { x: open_field.x, y: open_field.y + 41 }))

  // The open card is of a tree that the new world won't have.
  tap_over(tab, open_field)
  expect cards(tab) == ["Her fig"]
  start_over(tab)
  wait(250ms)
  expect not is_mostly(tab, open_field, is_violet)
  expect left_in_basket(tab) == "6 saplings left."
  expect not tab.is_checked("Leave it to her")
  expect cards(tab).is_empty()
}

// This click is on open ground, and so is the cross.
fn click_and_press_t(tab: BrowserTab) {
  tap_at(tab, (640.0, 250.0))
  for _ in 0..2 { tab.press("t") }
}

test "without WebGPU, a saved pasture gets no advice on tapping, and a click leaves it as it was" {
  set_time_limit(4m)
  (tab, saved) = (open_tab("/"), saves.write(Notes(Try.opening(1))))
  open_save(tab, saved)
  click_and_press_t(tab)
  expect tab.stored(:local, save_key) == saved and cards(tab).is_empty()
  expect tab.is_visible(no_gpu) and advice(tab) == "4 saplings left."
}

test "it's the same while the GPU is lost in a pause, until the land is drawn again" {
  set_time_limit(12m)
  saved = saves.write(Notes(Try.opening(1)))
  tab = open_undrawn(1280, 800)
  open_save(tab, saved)
  tab.lose_gpu(missing_for: 3s)
  wait(2500ms)
  click_and_press_t(tab)
  expect tab.stored(:local, save_key) == saved and cards(tab).is_empty()
  expect tab.is_visible(no_gpu) and advice(tab) == "4 saplings left."

  // A hidden tab gets its GPU back, but no frame.
  tab.hide()
  wait(3s)
  expect tab.texts(css(".alert, .advice")) == ["4 saplings left."]
  tab.show()
  wait(500ms)
  expect advice(tab) == "4 saplings left. {tapping_advice}"
  tap_at(tab, (640.0, 250.0))
  expect saved_fruits(tab) == ["mango", "fig", "fig"]
}

type Blank = no_webgpu | gpu_just_lost | gpu_still_gone

fn Blank.open(self) -> BrowserTab {
  if self == :no_webgpu {
    tab = open_tab("/")
    tab.resize(1280, 800)
    return tab
  }

  tab = open_undrawn(1280, 800)
  tab.lose_gpu()
  if self == :gpu_still_gone { wait(3s) }
  tab
}

test "whenever the page is blank, no tap does anything, on any ground and with a card or without" {
  set_time_limit(12m)
  tab = each(Blank.all).open()
  for key in ["escape", "b"] {
    tab.press(key)
    before = outcome(tab)
    for hand in Hand.all {
      for at in [open_field, Spot { x: 750, y: 600 }, her_mango] {
        tap_over(tab, at, hand: hand)
        expect outcome(tab) == before
      }
    }

    // The cross goes over open ground, the stream and her mango.
    tab.press("shift+up")
    for _ in 0..12 {
      for pressed in ["t", "shift+left"] { tab.press(pressed) }
      expect outcome(tab) == before
    }

    for _ in 0..12 { tab.press("shift+right") }
    expect advice(tab) == "4 saplings left."
  }
}
