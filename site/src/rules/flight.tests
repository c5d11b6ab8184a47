test "a bat arrives with only a short detour, whichever way it sets out" (
  x: i8,
  y: i8,
  heading: u8,
) {
  goal = shading.vec2(F32(x), F32(y)) * 3
  var flight = Flight(Vec2.zero(), F32(heading)), measured: F32 = 0
  loop {
    before = flight.at
    has_arrived = flight.head_for(goal, 0.3)
    measured += (flight.at - before).length()
    expect measured < goal.length() * 1.1 + 200
    if has_arrived { break }
  }

  expect (F32(flight.meters) - measured).abs() < 0.5
}
