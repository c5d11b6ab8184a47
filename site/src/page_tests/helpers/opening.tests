// Helpers that open the page with a GPU, at four frames a second, or open a save in it.
import test_tabs { BrowserTab, becomes_true, css, open_blank_tab, wait }

// Where the browser keeps the save. Visitors have saves there, so it isn't taken from the page.
pub const save_key = "pasture"

// The page half a second after it has opened. The window is small, since drawing is slow.
pub fn open_world() -> BrowserTab {
  tab = open_window(800, 500)
  wait(500ms)
  tab
}

// The same in any window, where nothing is drawn until a test calls `skip`.
pub fn open_undrawn(width: Int, height: Int) -> BrowserTab {
  tab = open_window(width, height)
  tab.set_gpu_drawing(false)
  wait(500ms)
  tab
}

fn open_window(width: Int, height: Int) -> BrowserTab {
  tab = open_blank_tab()
  tab.add_gpu()
  tab.resize(width, height)
  tab.visit("/")
  tab.set_frame_rate(4)
  tab
}

// Reloads the page on this save. Unless the test is about the wait, the pasture is then grown
// again, and has its first frames.
pub fn open_save(tab: BrowserTab, saved: Str, waits: Bool = true) {
  tab.store(:local, save_key, saved)
  if not waits { return tab.reload() }
  reopen(tab)
  wait(500ms)
}

// Reloads the page on whatever it has saved, and waits for the pasture to be grown again.
pub fn reopen(tab: BrowserTab) {
  tab.reload()
  expect becomes_true(5s, () => tab.count(css(".date")) == 1)
}
