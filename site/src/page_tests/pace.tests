// Tests of how time passes on the page, and of the figures and the news that come with it.
import test_tabs { becomes_true, css, open_blank_tab }
import ../rules/survey { Survey }
import ./helpers/looking { color_over, skip }
import ./helpers/opening { open_world }
import ./helpers/pasture { open_field, twin_after }

with test_tabs

test "morning comes, unless the world is paused" {
  set_time_limit(12m)
  tab = open_world()
  by_night = color_over(tab, open_field)
  tab.click("Pause")
  skip(tab, 10s)
  expect color_over(tab, open_field) == by_night

  tab.press("p")
  skip(tab, 10s)
  expect color_over(tab, open_field).r > by_night.r + 60
}

test "someone who has asked for less motion finds the world paused" {
  tab = open_blank_tab()
  tab.set_reduced_motion(true)
  tab.visit("/")
  expect tab.is_visible("Play")
}

test "a year passes in seven seconds at the fastest pace, and the figures follow" {
  set_time_limit(12m)
  tab = open_world()
  expect tab.texts(css(".date")) == ["Late summer of year 1"]
  tab.click("Leave it to her")
  tab.click("16×")
  skip(tab, 7s)
  expect tab.texts(css(".date")) == ["Late summer of year 2"]

  twin = twin_after(28 * 16)
  (wild, found) = (twin.woods.trees.count(tree => tree.origin is :wild(_, _)), Survey(twin))
  expect tab.texts(css(".progress dd")) == [
    "{wild}",
    "{found.shaded_percent}%",
    "{found.gap} m",
    "{found.crossing} of {twin.bats.size}",
  ]
}

test "someone who only watches sees her plant, and is told when the forests meet" {
  set_time_limit(12m)
  tab = open_world()
  tab.set_gpu_drawing(false)
  tab.click("16×")
  expect becomes_true(3s, () => tab.is_visible("The restorer has planted a palm."))
  expect becomes_true(35s, () => tab.texts(css(".progress dd"))[2] == "none")
  expect tab.has_text(css(".toasts"), "The two forests have met.")
}
