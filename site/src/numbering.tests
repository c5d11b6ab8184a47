import shading { vec2 }

const window: Vec2 = vec2(320, 568)

test "six stops in a tight grove each get a number of their own, near the tree" (
  grove: [(u8, u8); 6],
  left: i16,
  spread: u8,
) {
  trunks = grove.map(((x, y)) => vec2(F32(x), F32(y)) * (F32(spread) / 600) + F32(left) / 50)
  places = places_for(trunks, window)
  for place, at in places {
    expect (at - trunks[place]).length() < 60
    expect places[..place].all(other => (other - at).length() >= 18)
  }
}

test "a tree at the edge of the window has its number inside it" {
  trunk = each(vec2(0, 0), vec2(160, 3), vec2(320, 568))
  at = places_for([trunk], window)[0]
  expect 9 <= at.x <= 311 and 9 <= at.y <= 559
}
