// The numbers of a followed bat's stops, which lie over the land and under the panels.
import shading { Vec2, vec2 }
import ../numbering
import ../state/viewing
import ../state/visit

pub view StopNumbers(id: Size) {
  (flier, trees, lens) = (visit.pasture.bats[id], visit.pasture.woods.trees, viewing.outlook.lens)
  trunks = flier.memory.kept.map(stop => in_window(trees[stop].at.point()))
  places = numbering.places_for(trunks, vec2(F32(lens.width), F32(lens.height)))
  bat_at = in_window(flier.flight.at)

  // The card has the same numbers, for someone who can't see these.
  <svg class="stop-numbers" aria-hidden="true">
    for place, at in places key place {
      <line x1={trunks[place].x} y1={trunks[place].y} x2={at.x} y2={at.y}/>
      <circle class="trunk" cx={trunks[place].x} cy={trunks[place].y} r="2"/>
    }
    for place, at in places key place {
      <g class.over-bat={(at - bat_at).length() < numbering.radius * 2}>
        <circle cx={at.x} cy={at.y} r={numbering.radius}/>
        <text x={at.x} y={at.y}>"{place + 1}"</text>
      </g>
    }
  </svg>
}

fn in_window(point: Vec2) -> Vec2 {
  (x, y) = viewing.outlook.lens.pixel_of(point)
  vec2(F32(x), F32(y))
}
