type Small = Int where -4 <= it <= 24
type Margin = Int where 0 <= it <= 5
type Corners = List<(Small, Small, Small, Small)> where it.size <= 5

test "it finds as near a place as a search of every pixel does" (
  corners: Corners,
  x: Small,
  y: Small,
  margin: Margin,
) {
  covers = corners.map(((a, b, c, d)) => Cover {
    left: min(a, c),
    top: min(b, d),
    right: max(a, c),
    bottom: max(b, d),
  })

  (layout, from) = (Layout { width: 20, height: 16, covers }, Pixel { x, y })
  nearest = List
    .filled_by(21 * 17, k => Pixel { x: k % 21, y: k / 21 })
    .filter(at => layout.is_clear(at, margin))
    .map(at => from.squared_distance(at))
    .min()
  expect layout.nearest_clear(from, margin).map(at => from.squared_distance(at)) == nearest
}

test "a place under a card moves out by its nearest side that has room" {
  layout = Layout {
    width: 390,
    height: 780,
    covers: [Cover { left: 8, top: 20, right: 382, bottom: 308 }],
  }

  expect layout.nearest_clear(Pixel { x: 40, y: 30 }, 25) == Pixel { x: 40, y: 333 }
  expect layout.nearest_clear(Pixel { x: 40, y: 30 }, 10) == Pixel { x: 40, y: 10 }
  expect layout.nearest_clear(Pixel { x: 40, y: 30 }, 196) is none
}
