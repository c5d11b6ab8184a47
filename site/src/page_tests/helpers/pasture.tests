// What's where in the pasture that a new visitor finds.
import shading { Vec2 }
import ../../rules/helpers/playing { run_ticks }
import ../../rules/land { Spot }
import ../../rules/tries { Try }
import ../../rules/world { World }

pub const midstream: Spot = Spot { x: 750, y: 500 }
pub const open_field: Spot = Spot { x: 620, y: 400 }

pub const her_mango: Spot = Spot { x: 450, y: 470 }
pub const her_fig: Spot = Spot { x: 1160, y: 560 }

// The same world as the page's, to say where things should be. Each frame is 15 ticks, and
// open_world lets two go by.
pub fn twin_after(frames: Int) -> World {
  var twin = Try.opening(1).now.pasture
  run_ticks(edit twin, (2 + frames) * 15)
  twin
}

pub fn middle_of_first_leg(twin: World, round: [Size]) -> Vec2 {
  twin.woods.trees[round[0]].at.point().mix(twin.woods.trees[round[1]].at.point(), 0.5)
}
