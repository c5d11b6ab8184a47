// Helpers that read what the panels, the notebook and the save say.
import json
import test_tabs { BrowserTab, css }
import ../../rules/saves { Save }
import ../../rules/tries { Planting }
import ./opening { save_key }

pub const no_gpu = "This page needs a browser with WebGPU."

pub const tapping_advice =
  "Tap to plant, and draw the bats across. They smell fruit up to the gold line."

// All that the basket says above its buttons.
pub fn advice(tab: BrowserTab) -> Text { tab.texts(css(".advice")).join("") }

// The start of that, such as "4 saplings left."
pub fn left_in_basket(tab: BrowserTab) -> Text { tab.texts(css(".advice strong")).join("") }

// The title of the open card, if there is one.
pub fn cards(tab: BrowserTab) -> List<Text> { tab.texts(css(".story h2")) }

// The date, the wild trees, the shade, the widest gap and the bats that cross.
pub fn figures(tab: BrowserTab) -> List<Text> {
  tab.texts(css(".date, .progress dd")).map(text => text.lower_ascii())
}

pub fn is_paused_with_nothing_open(tab: BrowserTab) -> Bool {
  tab.is_visible("Play") and tab.count(css("dialog, .story")) == 0
}

// What the card says of each of the next few bats.
pub fn bat_cards(tab: BrowserTab) -> List<Text> {
  told = List.filled_by(4, _ => {
    tab.press("b")
    tab.texts(css(".story")).join("")
  })

  tab.press("escape")
  told
}

pub fn saved_plantings(tab: BrowserTab) -> List<Planting> {
  json.decode<Save>(tab.stored(:local, save_key) else return []).current.plantings
}

pub fn saved_fruits(tab: BrowserTab) -> List<Text> {
  saved_plantings(tab).map(planting => "{planting.fruit.name}")
}

// All that a tap on the land can change. It plants, is refused, or opens or closes a card.
pub fn outcome(tab: BrowserTab) -> List<Text> {
  tab.texts(css(".advice strong, .story h2, .toast")) + saved_fruits(tab)
}

// ## The notebook

// The number, fruit and date of each sapling in the open notebook.
pub fn saplings(tab: BrowserTab) -> List<Text> {
  (names, dates) = (tab.texts(css(".sapling strong")), tab.texts(css(".sapling small")))
  List.filled_by(names.size, place => "{names[place]}, {dates[place]}")
}

// The shade at each dusk, as it's read off a line of the chart against the axis of percents.
pub fn charted(tab: BrowserTab, line: Str) -> List<Int> {
  (at_0, at_100) = (height_of_rule(tab, 1), height_of_rule(tab, 5))
  points = tab.attribute(css(".chart .{line} polyline"), "points") else panic("it's a line")
  points.split(' ').list().map(point => {
    y = point.cut(',').1?.to_float() else panic("it's a point")
    ((y - at_0) / (at_100 - at_0) * 100.0).round().to_int() else panic("it's a percent")
  })
}

fn height_of_rule(tab: BrowserTab, number: Int) -> F64 {
  tab.attribute(css(".chart line:nth-of-type({number})"), "y1")?.to_float()
    else panic("it's a rule")
}

// All that the page says, with the notebook open.
pub fn readout(tab: BrowserTab) -> List<Text> {
  tab.press("n")
  told = tab.texts(css(".progress, .basket, .notebook"))
  lines = ["current", "earlier"]
    .filter(line => tab.count(css(".chart .{line}")) > 0)
    .map(line => charted(tab, line).map(percent => "{percent}").join(" "))
  tab.press("escape")
  told + lines
}
