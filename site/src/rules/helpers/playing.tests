// Helpers that let time pass in a pasture.
import ../calendar
import ../notes { Notes }
import ../survey { Milestone }
import ../tries { Try }
import ../world { World }

// ## A world by itself, where nobody plants

pub fn run_ticks(edit world: World, ticks: Int) {
  for _ in 0..ticks { world.step(:mown) }
}

pub fn run_nights(edit world: World, nights: Int) {
  run_ticks(edit world, nights * calendar.ticks_per_night)
}

// ## As the page plays it, where she plants if it's left to her

// Plays on to the dusk of this night, and returns the news that came on the way.
pub fn play_until(edit played: Notes, night: Size) -> List<Milestone> {
  var news = List<Milestone>()
  while played.current.now.pasture.night() < night {
    _ = played.play()
    if played.current.now.is_dusk() { news.extend(played.current.now.news()) }
  }

  news
}

pub fn hers_until_year_five() -> Notes {
  var hers = Notes(Try.opening(1))
  _ = play_until(edit hers, 32)
  hers
}
