// The round that's kept after a trial, by a bat whose usual round gives 10 fruits in 2,000 meters.
fn kept_after(fruits: u32, meters: u32) -> Round {
  var memory = Memory([1, 2])
  _ = memory.learn(Yield { fruits: 10, meters: 2000 })
  memory.try_out([1, 3])
  _ = memory.learn(Yield { fruits, meters })
  memory.tonight()
}

test "less food is better if it's for much less flying" { expect kept_after(6, 1000) == [1, 3] }

test "more food is worse if it's for much more flying" { expect kept_after(14, 3000) == [1, 2] }

test "a tie goes to the old round, and a single meter breaks it" {
  expect kept_after(15, 3000) == [1, 2]
  expect kept_after(15, 2999) == [1, 3]
}

test "a round is judged by the last time it was flown, and not by its best" {
  var memory = Memory([1, 2])
  _ = memory.learn(Yield { fruits: 50, meters: 2000 })
  _ = memory.learn(Yield { fruits: 2, meters: 2000 })
  memory.try_out([1, 3])
  expect memory.learn(Yield { fruits: 3, meters: 2000 }) is :kept(_, _)
}
