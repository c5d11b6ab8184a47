const usual_yield: Yield = Yield { fruits: 10, meters: 2000 }

// What a bat remembers after a trial, if its round of trees 1, 2 and 3 gave the usual yield.
fn after_trial(changed: Round, eaten: [Size], meters: u32) -> Memory {
  var memory = Memory([1, 2, 3])
  _ = memory.learn(usual_yield, [4, 3, 3])
  memory.try_out(changed)
  _ = memory.learn(Yield { fruits: u32(eaten.sum()), meters }, eaten)
  memory
}

// The round that's kept after a trade for tree 4, which gave all of these fruits.
fn kept_after(fruits: Size, meters: u32) -> Round {
  after_trial([1, 2, 4], [0, 0, fruits], meters).tonight()
}

test "less food is better if it's for much less flying" { expect kept_after(6, 1000) == [1, 2, 4] }

test "more food is worse if it's for much more flying" { expect kept_after(14, 3000) == [1, 2, 3] }

test "a tie goes to the old round, and a single meter breaks it" {
  expect kept_after(15, 3000) == [1, 2, 3]
  expect kept_after(15, 2999) == [1, 2, 4]
}

test "a round is judged by the last time it was flown, and not by its best" {
  var memory = Memory([1, 2])
  _ = memory.learn(Yield { fruits: 50, meters: 2000 }, [25, 25])
  _ = memory.learn(Yield { fruits: 2, meters: 2000 }, [1, 1])
  memory.try_out([1, 3])
  expect memory.learn(Yield { fruits: 3, meters: 2000 }, [1, 2]) is :kept(_, _)
}

test "an extra stop that gave nothing is dropped, and the old yield stays" {
  memory = after_trial([1, 4, 2, 3], [each(13, 3), 0, 1, 1], 2500)
  expect memory == Memory { kept: [1, 2, 3], record: usual_yield }
}

test "a trade needs one fruit from its new tree, and none from an old one" {
  expect after_trial([4, 1, 2], [0, 6, 6], 2000).kept == [1, 2, 3]
  expect after_trial([4, 1, 2], [1, 11, 0], 2000).kept == [4, 1, 2]
}

test "a skip or a swap is kept though one of its stops gave nothing" {
  expect after_trial([1, 3], [9, 0], 1500).kept == [1, 3]
  expect after_trial([2, 1, 3], [0, 4, 5], 1500).kept == [2, 1, 3]
}
