import ../rules/tries { Try }

// The lights in the air, this long after her newest sapling was planted.
fn lights_after(seconds: F32, shown: World, subject: Subject?) -> Glows {
  walker = Restorer { ..Restorer.among(shown.woods.trees), seconds_since_planting: seconds }
  glows_in_the_air(shown, Outlook { walker, subject })
}

test "a new sapling adds light to the picture just while there's no card for it to confuse" {
  shown = Try.opening(1).now.pasture
  cards = List.filled_by(shown.bats.size, id => Subject.bat(id))
    + List.filled_by(shown.woods.trees.size, id => Subject.tree(id))
  for tenths in 1..=25 {
    seconds = F32(tenths) / 10
    expect lights_after(seconds, shown, none) != lights_after(60, shown, none)
    for card in cards {
      expect lights_after(seconds, shown, card) == lights_after(60, shown, card)
    }
  }
}
