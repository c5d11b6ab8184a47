// Draws one frame, from the ground up.
import browser
import gpu
import graphics { Frame, RenderPass, Texture }
import shading { Camera2d, Rgb, Vec2, black, transparent, vec2 }
import ../lens { Lens }
import ../rules/bat { Bat }
import ../rules/fruit { Fruit }
import ../rules/land { Spot }
import ../rules/tries { Planting }
import ../rules/world { World }
import ./crowns { Crown }
import ./glows { Glows }
import ./ground
import ./landmarks
import ./marks { Mark }
import ./planting
import ./restorer { Restorer }
import ./seeds
import ./sky { Sky }
import ./spotlight { Subject }
import ./trails { Trails }
import ./wings

// How the world is being looked at. `seconds` is real time, which moves the wind and the water.
// `sapling` is the kind that a tap would plant, and `planting_spot` is where it would try to.
pub data Outlook {
  lens: Lens = Lens {},
  seconds: F64 = 0.0,
  daylight: F32 = 1,
  trails: Trails = Trails(),
  walker: Restorer = Restorer {},
  sapling: Fruit = :fig,
  planting_spot: Spot? = none,
  subject: Subject? = none,
  shows_rounds: Bool = false,
}

// A card is open for as long as a bat or a tree is picked, and a tap doesn't plant then.
pub fn Outlook.has_card(self) -> Bool { @subject is not none }

pub fn draw(canvas: HTMLCanvasElement, shown: World, marked: [Planting], outlook: Outlook) {
  var frame = Frame(canvas)
  (camera, is_tall) = (outlook.lens.camera(), outlook.lens.is_tall())
  (width, height) = if is_tall { (frame.height, frame.width) } else { (frame.width, frame.height) }
  light = Sky(shown.tick, F32(outlook.seconds), outlook.daylight, camera.size.x / F32(width))
  trees = gpu.Buffer.of(crowns.of_trees(shown.woods.trees, shown.tick))
  shelter = draw_shelter(edit frame, camera, trees)
  can_plant = shown.woods.saplings_left(shown.night()) > 0 and not outlook.has_card()
  range =
    planting.draw_range(edit frame, camera, if can_plant { shown.stops() } else { List<Spot>() })

  scene = frame.render_to_texture(width, height, transparent, (edit pass) => {
    pass.camera = camera
    draw_ground(edit pass, shelter, range, light)
    glows_in_the_grass(shown).draw(edit pass, light.pixel)
    draw_landmarks(edit pass, outlook.walker, light)
    draw_trees(edit pass, trees, light)
    if not marked.is_empty() { draw_marks(edit pass, marked, light) }
    glows_in_the_air(shown, outlook).draw(edit pass, light.pixel)
    draw_bats(edit pass, shown.bats, shown.tick, light)
    if outlook.subject is some(subject) { draw_spotlight(edit pass, shown, subject, light) }
  })

  frame.render_to_screen(black, (edit pass) => pass.fill(pixel => {
    uv = if is_tall { vec2(pixel.uv.y, pixel.uv.x) } else { pixel.uv }
    develop(pixel.sample(scene, uv).rgb(), uv)
  }))
}

// A blurred map of the trees, which tells the ground where to be lush.
fn draw_shelter(edit frame: Frame, camera: Camera2d, trees: gpu.Buffer<Crown>) -> Texture {
  frame.render_to_texture(480, 300, transparent, (edit pass) => {
    pass.camera = camera
    pass.draw_quads(
      trees,
      :sum,
      tree => tree.undergrowth_quad(),
      (pixel, tree) => tree.undergrowth_at(pixel.uv),
    )
  })
}

fn draw_ground(edit pass: RenderPass, shelter: Texture, range: Texture, light: Sky) {
  pass.fill(pixel => {
    at = pixel.position_2d()
    ground.color_at(at, pixel.sample(shelter, pixel.uv), light)
      + planting.range_glow(pixel.sample(range, pixel.uv).r, at, light)
  })
}

fn draw_landmarks(edit pass: RenderPass, walker: Restorer, light: Sky) {
  pass.draw_quads(
    gpu.Buffer.of(walker.pools()),
    :add,
    at => shading.Quad.square(at, 75),
    (pixel, _) => restorer.pool_at(pixel.uv, light),
  )
  pass.draw_quads(
    gpu.Buffer.of([walker.quad()]),
    :alpha,
    quad => quad,
    (pixel, _) => restorer.color_at(pixel.uv, light),
  )
  pass.draw_quads(
    gpu.Buffer.of(landmarks.all()),
    :alpha,
    landmark => landmark.quad(),
    (pixel, landmark) => landmark.color_at(pixel.position_2d(), light),
  )
}

fn draw_trees(edit pass: RenderPass, trees: gpu.Buffer<Crown>, light: Sky) {
  pass.draw_quads(
    trees,
    :multiply,
    tree => tree.shadow_quad(light),
    (pixel, _) => crowns.shadow_at(pixel.uv),
  )
  pass.draw_quads(
    trees,
    :alpha,
    tree => tree.quad(),
    (pixel, tree) => tree.color_at(pixel.position_2d(), light),
  )
}

fn draw_marks(edit pass: RenderPass, marked: [Planting], light: Sky) {
  pass.draw_quads(
    gpu.Buffer.of(marked.map(earlier => Mark(earlier))),
    :alpha,
    mark => mark.quad(light),
    (pixel, mark) => mark.color_at(pixel.position_2d(), light),
  )
}

fn draw_bats(edit pass: RenderPass, bats: [Bat], tick: Size, light: Sky) {
  poses = gpu.Buffer.of(wings.of_bats(bats, tick))
  pass.draw_quads(
    poses,
    :multiply,
    pose => pose.shadow_quad(light),
    (pixel, pose) => pose.shadow_at(pixel.uv),
  )
  pass.draw_quads(
    poses,
    :alpha,
    pose => pose.quad(),
    (pixel, pose) => pose.color_at(pixel.uv, light),
  )
}

// Dims everything, and then draws what belongs to the subject over again. A tap picks the tree
// that's on top, so if these trees are layered another way, picking.leaves_at has to follow.
fn draw_spotlight(edit pass: RenderPass, shown: World, subject: Subject, light: Sky) {
  pass.fill_with_alpha(:multiply, _ => shading.rgba(0.2, 0.24, 0.33, 1))
  trees = subject.trees(shown).map(id => Crown(id, shown.woods.trees[id], shown.tick))
  draw_trees(edit pass, gpu.Buffer.of(trees), light)

  var lights = Glows()
  subject.add_to(edit lights, shown, light.seconds)
  lights.draw(edit pass, light.pixel)
  if subject is :bat(id) { draw_bats(edit pass, shown.bats[id..=id], shown.tick, light) }
}

fn glows_in_the_grass(shown: World) -> Glows {
  var lights = Glows()
  seeds.add_fallen(edit lights, shown)
  lights
}

fn glows_in_the_air(shown: World, outlook: Outlook) -> Glows {
  var lights = Glows()
  seeds.add_fruit(edit lights, shown)
  seeds.add_falling(edit lights, shown)
  for flier in shown.bats { seeds.add_carried(edit lights, shown, flier) }
  if outlook.shows_rounds { spotlight.add_all_rounds(edit lights, shown) }
  outlook.trails.add_to(edit lights, shown.tick)
  outlook.walker.add_lamps(edit lights)
  if not outlook.has_card() { outlook.walker.add_scent(edit lights) }
  if outlook.planting_spot is some(at) {
    planting.add_preview(edit lights, shown, at, outlook.sapling)
  }

  lights
}

// Darkens the corners, and lets bright colors fade gently to white.
fn develop(color: Rgb, uv: Vec2) -> Rgb {
  exposure = 1.45 - (uv - 0.5).length_squared() * 1.3
  (color * exposure).map(amount => 1 - (-amount).exp())
}
