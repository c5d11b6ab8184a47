// Tests of how time passes on the page, and of the figures and the news that come with it.
import test_tabs { becomes_true, css, open_blank_tab, open_tab, wait }
import ../rules/survey { Survey }
import ./helpers/looking { color_over, skip }
import ./helpers/opening { open_undrawn, open_world }
import ./helpers/pasture { open_field, twin_after }

with test_tabs

test "morning comes, unless the world is paused" {
  set_time_limit(12m)
  tab = open_world()
  by_night = color_over(tab, open_field)
  tab.click("Pause")
  skip(tab, 10s)
  expect color_over(tab, open_field) == by_night

  tab.press("p")
  skip(tab, 10s)
  expect color_over(tab, open_field).r > by_night.r + 60
}

test "someone who has asked for less motion finds the world paused" {
  tab = open_blank_tab()
  tab.set_reduced_motion(true)
  tab.visit("/")
  expect tab.is_visible("Play")
}

test "a year passes in seven seconds at the fastest pace, and the figures follow" {
  set_time_limit(12m)
  tab = open_world()
  expect tab.texts(css(".date")) == ["Late summer of year 1"]
  tab.click("Leave it to her")
  tab.click("16×")
  skip(tab, 7s)
  expect tab.texts(css(".date")) == ["Late summer of year 2"]

  twin = twin_after(28 * 16)
  (wild, found) = (twin.woods.trees.count(tree => tree.origin is :wild(_, _)), Survey(twin))
  expect tab.texts(css(".progress dd")) == [
    "{wild}",
    "{found.shaded_percent}%",
    "{found.gap} m",
    "{found.crossing} of {twin.bats.size}",
  ]
}

test "someone who only watches sees her plant, and is told when the forests meet" {
  set_time_limit(12m)
  tab = open_world()
  tab.set_gpu_drawing(false)
  tab.click("16×")
  expect becomes_true(3s, () => tab.is_visible("The restorer has planted a palm."))
  expect becomes_true(35s, () => tab.texts(css(".progress dd"))[2] == "none")
  expect tab.has_text(css(".toasts"), "The two forests have met.")
}

test "F and S each change the pace by a step as far as it goes, and F ends a pause" {
  tab = open_tab("/")
  chosen = css(".controls [aria-pressed=true]")
  paces = ["f", "f", "f", "s", "s", "s"].map(key => {
    tab.press(key)
    tab.texts(chosen).join("")
  })

  expect paces == ["4×", "16×", "16×", "4×", "1×", "1×"]

  tab.press("p")
  expect tab.is_visible("Play")
  tab.press("f")
  expect tab.is_visible("Pause") and tab.texts(chosen) == ["4×"]
}

// README.md gives this as its example.
test "in 26 seconds at the fastest pace, a bat crosses, the forests meet and half is shaded" {
  set_time_limit(12m)
  tab = open_undrawn(1280, 800)
  tab.click("16×")
  var news = List<Text>()
  for _ in 0..26 {
    wait(1s)
    for toast in tab.texts(css(".toast")) {
      message = toast.strip_suffix(" ×") else panic("it ends with its button")
      if not message.starts_with("The restorer has planted") { news.push_unique(message) }
    }
  }

  expect news == [
    "A bat has made the far bank part of its round.",
    "The two forests have met. A squirrel could cross without touching the ground.",
    "Half of the pasture is in the shade of trees.",
  ]
}
