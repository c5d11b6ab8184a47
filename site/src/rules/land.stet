// The lie of the land: a scrap of forest at each end, and between them a pasture with a stream
// through it. Places are in meters from the northwest corner.
import json { Json }
import shading { Vec2, abs, sin, vec2 }

pub const width = 1600
pub const height = 1000

// Where a tree can stand. It's in whole meters, so that claims about it are exact.
pub data Spot is Json { x: i16, y: i16 }

pub fn Spot.under(point: Vec2) -> Spot {
  Spot { x: whole_meters(point.x), y: whole_meters(point.y) }
}

fn whole_meters(meters: F32) -> i16 { i16(meters.round().to_int_clamped(-30_000, 30_000)) }

pub fn Spot.point(self) -> Vec2 { vec2(F32(@x), F32(@y)) }

pub fn Spot.squared_distance(self, other: Spot) -> Int {
  (across, down) = (Int(@x) - other.x, Int(@y) - other.y)
  across * across + down * down
}

pub fn Spot.distance(self, other: Spot) -> F64 { F64(@squared_distance(other)).sqrt() }

pub fn Spot.is_within(self, meters: u16, other: Spot) -> Bool {
  claim result
    == ((@x - other.x) * (@x - other.x) + (@y - other.y) * (@y - other.y) < meters * meters)

  @squared_distance(other) < Int(meters) * meters
}

pub type Side = west | east

// The cave where a forest's bats spend the day.
pub table roost(side: Side) -> Spot {
  :west => Spot { x: 110, y: 590 }
  :east => Spot { x: 1490, y: 420 }
}

pub const hut: Spot = Spot { x: 1010, y: 790 }
const yard_radius = 50
const crag_radius = 52

// How far a point is outside the forest on this side. It's negative inside.
pub fn outside_forest(point: Vec2, side: Side) -> F32 {
  offset = point - roost(side).point()
  ragged = sin(point.y * 0.021) * 18 + sin(point.y * 0.047 + point.x * 0.03) * 11
  vec2(offset.x, offset.y * 0.62).length() - 165 + ragged
}

// The x of the middle of the stream, at this y.
pub fn stream_x(y: F32) -> F32 { 800 + sin(y * 0.0062 + 0.4) * 70 + sin(y * 0.019 + 1.5) * 26 }

// How far a point is from the water's edge. It's negative in the stream.
pub fn from_water(point: Vec2) -> F32 {
  abs(point.x - stream_x(point.y)) - 13 - sin(point.y * 0.013 + 2) * 4
}

pub fn bank_of(spot: Spot) -> Side {
  if F32(spot.x) < stream_x(F32(spot.y)) { :west } else { :east }
}

// Whether a tree could take root here, if no other were in the way.
pub fn has_soil(spot: Spot) -> Bool {
  0 <= spot.x <= width
    and 0 <= spot.y <= height
    and from_water(spot.point()) > 6
    and not spot.is_within(yard_radius, hut)
    and not spot.is_within(crag_radius, roost(bank_of(spot)))
}

pub fn is_pasture(spot: Spot) -> Bool {
  has_soil(spot) and Side.all.all(side => outside_forest(spot.point(), side) > 30)
}

// Spots that cover the pasture evenly, this many meters apart.
pub fn pasture_grid(apart: Int = 40) -> List<Spot> {
  var spots = List<Spot>()
  for y in 20..height by apart {
    for x in 20..width by apart { spots.push(Spot { x: i16(x), y: i16(y) }) }
  }

  spots.filter(is_pasture)
}

expect Spot.under(vec2(10.4, -20.6)) == Spot { x: 10, y: -21 }
expect is_pasture(Spot { x: 500, y: 500 }) and not is_pasture(roost(:east))
expect not has_soil(Spot.under(vec2(stream_x(300), 300)))
expect not has_soil(hut) and not has_soil(Spot { x: -1, y: 500 })
expect Side.all.all(side => not has_soil(roost(side)))
expect bank_of(roost(:west)) == :west and bank_of(roost(:east)) == :east
