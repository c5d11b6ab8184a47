// The try that's being played, and an earlier one at the same pasture to compare it with.
import ./fruit { Fruit }
import ./land { Spot }
import ./tries { Bookmark, Planting, Try }
import ./woods

pub type Notes { pub readonly current: Try, pub readonly earlier: Try? = none }
  claim if @earlier is some(other) { other.seed == @current.seed }
  // Nothing that happens in one try reaches the other.
  claim every method except [go_back, switch] { identical(@earlier, old @earlier) }
  // While it's played, no seed takes root in a glade, however old the try is.
  claim every method except [go_back, switch] {
    woods.spares_the_glades(old @current.now.pasture.woods.trees, @current.now.pasture.woods.trees)
  }

pub fn Notes.new(take current: Try, take earlier: Try? = none) -> Notes {
  require earlier is none or earlier?.seed == current.seed

  Notes { current, earlier }
}

pub fn Notes.play(edit self) -> Fruit? { @current.play() }

pub fn Notes.plant(edit self, at: Spot, kind: Fruit) { @current.plant(at, kind) }

pub fn Notes.leave_to_her(edit self, is_left: Bool) { @current.leave_to_her(is_left) }

pub type Keep = current | earlier

// The try that's left becomes the earlier one, unless there's one already and that's kept instead.
pub fn Notes.go_back(edit self, to: Bookmark, kept: Keep) {
  require @current.has(to)
  claim identical(@current, (old @current).back_at(to))
  claim if kept == :earlier and old @earlier is not none {
    identical(@earlier, old @earlier)
  } else {
    identical(@earlier, some(old @current))
  }

  left = replace(edit @current, @current.back_at(to))
  if kept == :current or @earlier is none { @earlier = left }
}

pub fn Notes.switch(edit self) {
  require @earlier is not none
  claim identical(some(@current), old @earlier) and identical(@earlier, some(old @current))

  other = @earlier.take() else panic("there's an earlier try")
  @earlier = replace(edit @current, other)
}

// The earlier try's plantings, apart from those whose ground is taken up by a sapling now.
pub fn Notes.marks(self) -> List<Planting> {
  claim every mark: Planting {
    result.has(mark)
      == (@earlier is some(other)
        and other.plantings.has(mark)
        and every standing in @current.plantings {
          standing.at.squared_distance(mark.at) >= 24 * 24
        })
  }

  other = @earlier else return []
  other.plantings.filter(
    mark => @current.plantings.all(standing => not standing.at.is_within(woods.spacing, mark.at))
  )
}

// The percent that each try had shaded at the dusk of one night.
pub data Comparison { night: Size, current: Int, earlier: Int }

// It's of the last dusk that both have reached.
pub fn Notes.comparison(self) -> Comparison? {
  claim (result is none) == (@earlier is none)
  claim if result is some(compared) and @earlier is some(other) {
    compared.night == min(@current.now.pasture.night(), other.now.pasture.night())
      and compared.current == @current.now.surveys[compared.night].shaded_percent
      and compared.earlier == other.now.surveys[compared.night].shaded_percent
  }

  (ours, theirs) = (@current.now.surveys, try @earlier?.now.surveys)
  night = Size(min(ours.size, theirs.size) - 1)
  Comparison { night, current: ours[night].shaded_percent, earlier: theirs[night].shaded_percent }
}
