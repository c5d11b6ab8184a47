import ../rules/memory { Memory }

// What the card says once a bat has tried an extra stop, which is the last of these three. Its
// flight before gave 10 fruits in 2,000 meters.
fn told_after(eaten: [Size], meters: u32) -> Text {
  var learned = Memory([1, 2])
  _ = learned.learn(Yield { fruits: 10, meters: 2000 }, [5, 5])
  learned.try_out([1, 2, 3])
  describe_lesson(learned.learn(Yield { fruits: u32(eaten.sum()), meters }, eaten))
}

test told_after {
  [8, 7, 0], 2500 => "It dropped its last change, since the new stop had no fruit for it."
  [3, 2, 0], 2500 => "It dropped its last change, since the new stop had no fruit for it."
  [0, 0, 0], 2500 => "It dropped its last change, since the new stop had no fruit for it."
  [8, 6, 1], 2500 => "It kept its last change, which gave 6.0 fruits a km against 5.0."
  [4, 4, 4], 2400 => "It dropped its last change, which gave 5.0 fruits a km against 5.0."
}
