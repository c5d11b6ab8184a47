// Draws one frame, from the ground up.
import browser
import graphics { Frame }
import shading { Rgb, Vec2, black, transparent, vec2 }
import ../lens { Lens }
import ../rules/world { World }
import ./ground
import ./sky { Sky }

// How the world is being looked at. `seconds` is real time, which moves the wind and the water.
pub data Outlook { lens: Lens, seconds: F32, daylight: F32 }

pub fn draw(canvas: HTMLCanvasElement, shown: World, outlook: Outlook) {
  var frame = Frame(canvas)
  (camera, is_tall) = (outlook.lens.camera(), outlook.lens.is_tall())
  pixel_meters = camera.size.x / F32(if is_tall { frame.height } else { frame.width })
  light = Sky(shown.tick, outlook.seconds, outlook.daylight, pixel_meters)

  scene = frame.render_to_texture(
    if is_tall { frame.height } else { frame.width },
    if is_tall { frame.width } else { frame.height },
    transparent,
    (edit pass) => {
      pass.camera = camera
      pass.fill(pixel => ground.color_at(pixel.position_2d(), light))
    },
  )

  frame.render_to_screen(black, (edit pass) => pass.fill(pixel => {
    uv = if is_tall { vec2(pixel.uv.y, pixel.uv.x) } else { pixel.uv }
    develop(pixel.sample(scene, uv).rgb(), uv)
  }))
}

// Darkens the corners, and lets bright colors fade gently to white.
fn develop(color: Rgb, uv: Vec2) -> Rgb {
  exposure = 1.45 - (uv - 0.5).length_squared() * 1.3
  (color * exposure).map(amount => 1 - (-amount).exp())
}
