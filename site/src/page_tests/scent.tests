// Tests of the gold line and the rings, which show how far bats can smell.
import shading { direction }
import test_tabs { BrowserTab, css, wait }
import ../rules/changes
import ../rules/land { Spot }
import ./helpers/looking { color_over, skip }
import ./helpers/opening { open_undrawn, open_world }
import ./helpers/pasture { her_fig, her_mango }
import ./helpers/pointing { tap_over }
import ./helpers/reading { advice, tapping_advice }
import ./helpers/working { aim_at_her_mango }

with test_tabs

// This is 300 meters from her mango.
const on_the_line: Spot = Spot { x: her_mango.x + 180, y: her_mango.y - 240 }

test "a gold line marks how far bats can smell, until the basket is empty" {
  set_time_limit(12m)
  tab = open_world()
  with_line = color_over(tab, on_the_line).r
  for k in 0..4 { tap_over(tab, Spot { x: 1000, y: i16(250 + k * 100) }) }

  wait(250ms)
  expect advice(tab) == "The nursery sends another sapling in spring."
  expect color_over(tab, on_the_line).r < with_line - 20
}

// How much redder the scent line's place is than the grass a little outside it.
fn glow_of_scent_line(tab: BrowserTab) -> Int {
  skip(tab, 250ms)
  tab.set_gpu_drawing(false)
  outside = Spot { x: on_the_line.x + 4, y: on_the_line.y - 5 }
  color_over(tab, on_the_line).r - color_over(tab, outside).r
}

test "any card puts away the scent line, and the advice on tapping and smelling, until it closes" {
  set_time_limit(20m)
  tab = open_undrawn(1280, 800)
  tab.click("Pause")
  for is_of_a_bat in [true, false] {
    if is_of_a_bat {
      tab.click("Follow a bat")
    } else {
      aim_at_her_mango(tab)
      tab.press("t")
    }

    expect tab.has_text(css(".story h2"), if is_of_a_bat { "Bat " } else { "Her mango" })
    expect advice(tab) == "4 saplings left."
    expect glow_of_scent_line(tab) < 4

    tab.click("Close")
    expect advice(tab) == "4 saplings left. {tapping_advice}"
    expect glow_of_scent_line(tab) > 20
  }
}

// How many of eight places on each of the three rings about her fig are redder than just outside
// it, one second after the page has opened.
fn glow_of_scent_rings(tab: BrowserTab) -> List<Int> {
  skip(tab, 250ms)
  tab.set_gpu_drawing(false)
  List.filled_by(3, ring => {
    meters = (0.5 - F32(ring) * 0.16).sqrt() * changes.scent_range
    [0, 1, 2, 3, 4, 5, 6, 7].count(eighth => {
      way = direction(F32(eighth) * 0.785)
      color_over(tab, Spot.under(her_fig.point() + way * meters)).r
        > color_over(tab, Spot.under(her_fig.point() + way * (meters + 6))).r + 20
    })
  })
}

test "any card puts away a new sapling's rings of scent, until it closes" {
  set_time_limit(20m)
  tab = open_undrawn(1280, 800)
  wait(500ms)
  tab.click("Pause")
  expect glow_of_scent_rings(tab).all(places => places >= 6)
  for is_of_a_bat in [true, false] {
    if is_of_a_bat {
      tab.click("Follow a bat")
    } else {
      aim_at_her_mango(tab)
      tab.press("t")
    }

    expect tab.has_text(css(".story h2"), if is_of_a_bat { "Bat " } else { "Her mango" })
    expect glow_of_scent_rings(tab) == [0, 0, 0]
    tab.click("Close")
    expect glow_of_scent_rings(tab).all(places => places >= 6)
  }
}
