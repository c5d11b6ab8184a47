// Helpers that work the page's buttons and keys.
import test_tabs { BrowserTab, becomes_true, css }
import ./opening { open_undrawn }

// Plays at the fastest pace, and pauses on the first frame of this date, which has to come.
pub fn hurry_to(tab: BrowserTab, date: Str) {
  tab.click("16×")
  expect becomes_true(60s, () => tab.texts(css(".date")) == [date])
  tab.click("Pause")
}

// The opening pasture, which the restorer has planted by herself.
pub fn left_until_year_five(width: Int, height: Int) -> BrowserTab {
  tab = open_undrawn(width, height)
  hurry_to(tab, "Early spring of year 5")
  tab
}

// Goes back to a sapling, or asks which try to keep.
pub fn go_back_to(tab: BrowserTab, number: Int) {
  tab.press("n")
  tab.click("Go back to sapling {number}")
}

pub fn start_over(tab: BrowserTab) {
  tab.click("Start over")
  tab.click("New pasture")
}

// The cross starts in the middle of the land, and each step is 32 meters across or 20 down.
pub fn aim_at_her_mango(tab: BrowserTab) {
  for _ in 0..11 { tab.press("shift+left") }
  tab.press("shift+up")
}
