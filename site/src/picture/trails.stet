// The streak that each bat leaves in the air, in the color of the next seed that it will drop.
import shading { Rgb, Vec2, rgb }
import ../rules/world { World }
import ./colors
import ./glows { Glows }

const ticks_per_piece = 2
const lasting_ticks = 56
const seedless: Rgb = rgb(0.12, 0.16, 0.24)

data Piece { from: Vec2, to: Vec2, color: Rgb, tick: Size }

// `tips` is where each bat was when its last piece was laid.
pub type Trails { pieces: Deque<Piece> = Deque(), tips: List<Vec2> = [] }

pub fn Trails.new() -> Trails { Trails {} }

// Call this after each of the world's steps.
pub fn Trails.extend(edit self, shown: World) {
  if shown.tick % ticks_per_piece != 0 { return }
  for id, from in @tips {
    flier = shown.bats[id]
    if not flier.is_airborne() { continue }
    color =
      shown.woods.guts[id].seeds.first().map(seed => colors.of_fruit(seed.fruit)) else seedless
    @pieces.push_back(Piece { from, to: flier.flight.at, color, tick: shown.tick })
  }

  @tips = shown.bats.map(flier => flier.flight.at)
  while @pieces.get(0) is some(oldest) and shown.tick - oldest.tick >= lasting_ticks {
    _ = @pieces.pop_front()
  }
}

pub fn Trails.add_to(self, edit lights: Glows, tick: Size) {
  for piece in @pieces {
    freshness = 1 - F32(tick - piece.tick) / lasting_ticks
    lights.line(piece.from, piece.to, 0.2 + freshness, piece.color * (freshness * freshness * 0.5))
  }
}
