test "a quick seed waits behind a slow one" {
  var gut = Gut()
  gut.swallow(:mango, 7, 100)
  gut.swallow(:fig, 3, 20)
  expect gut.pass(99) is none
  expect gut.pass(100)?.parent == 7
  expect gut.pass(100)?.parent == 3
  expect gut.pass(1000) is none
}

test "seeds come out as they went in, whatever their delays" (delays: List<u8>) {
  var gut = Gut(), parents = List<Int>()
  for now in 0..delays.size * 2 + 256 {
    if delays.get(now) is some(delay) { gut.swallow(:fig, now, now + delay) }
    if gut.pass(now) is some(seed) { parents.push(seed.parent) }
  }

  expect parents == List.filled_by(delays.size, parent => Int(parent))
}
