// A pasture at one moment, with the figures that were taken of it at each dusk so far.
import ./calendar
import ./fruit { Fruit }
import ./land { Spot }
import ./mowing { Mowing }
import ./survey { Milestone, Survey }
import ./world { World }

// A survey's place in `surveys` is its night. It comes before anything that's planted at that dusk.
pub type Chronicle { pub readonly pasture: World, pub readonly surveys: List<Survey> }
  claim @surveys.size == @pasture.night() + 1

pub fn Chronicle.new(seed: Int) -> Chronicle {
  pasture = World(seed)
  Chronicle { surveys: [Survey(pasture)], pasture }
}

pub fn Chronicle.step(edit self, mowing: Mowing) {
  claim @pasture.tick == old @pasture.tick + 1
  claim @surveys == old @surveys + if @is_dusk() { [Survey(@pasture)] } else { [] }

  @pasture.step(mowing)
  if calendar.since_dusk(@pasture.tick) == 0 { @surveys.push(Survey(@pasture)) }
}

pub fn Chronicle.plant(edit self, at: Spot, kind: Fruit) { @pasture.plant(at, kind) }

pub fn Chronicle.is_dusk(self) -> Bool { calendar.since_dusk(@pasture.tick) == 0 }

pub fn Chronicle.latest_survey(self) -> Survey { @surveys[@pasture.night()] }

// The night of the first dusk at which the milestone had been reached.
pub fn Chronicle.night_of(self, milestone: Milestone) -> Size? {
  @surveys.find_where(found => found.has_reached(milestone))
}

// What the latest dusk was the first to show.
pub fn Chronicle.news(self) -> List<Milestone> {
  claim every milestone: Milestone {
    result.has(milestone)
      == (@latest_survey().has_reached(milestone)
        and every found in @surveys[..@pasture.night()] { not found.has_reached(milestone) })
  }

  Milestone.all.filter(milestone => @night_of(milestone) == @pasture.night())
}
