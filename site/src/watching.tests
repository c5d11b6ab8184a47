// Tests that the bat or tree that a card tells of can be seen.
import test_tabs { css }
import ./looking { is_ringed, open_undrawn, skip, twin_after }

with test_tabs

test "on a phone, a bat of the west cave shows between its card and the basket" {
  set_time_limit(12m)
  (tab, flier) = (open_undrawn(390, 780), twin_after(0).bats[0])
  for key in ["p", "b"] { tab.press(key) }
  skip(tab, 250ms)
  expect tab.texts(css(".story h2")) == ["Bat 1, of the west cave"]

  // A meter is 0.39 pixels, and the bat is looked for all the way down.
  (card, basket) = (tab.bounding_box(css(".story")), tab.bounding_box(css(".basket")))
  (x, radius) = (F64(flier.flight.at.y) * 0.39, 23.0 * 0.39)
  expect List
    .filled_by(780, y => F64(y))
    .filter(y => card.y + card.height + radius < y < basket.y - radius)
    .any(y => is_ringed(tab, x, y, radius))
}
