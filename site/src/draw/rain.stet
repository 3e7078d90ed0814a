// How rain looks: the shadow of a cloud, with streaks falling through it and splashes below.
import gpu
import graphics { RenderPass }
import shading { Vec2, floor, fract, noise, smoothstep, srgb, transparent, vec2 }
import ../weather { Shower, shower_radius, shower_ticks }
import ./lens { Lens }
import ./shapes { cover, paint, scatter }

const gloom = srgb(0x1c3f80)
const water = srgb(0xdcecff)

data Cloud { at: Vec2, thickness: F32 }

pub fn draw(edit pass: RenderPass, lens: Lens, showers: [Shower]) {
  if showers.is_empty() { return }

  clouds = gpu.Buffer.of(showers.map(shower => Cloud {
    at: shower.at,
    thickness: smoothstep(0, F32(shower_ticks) * 0.6, F32(shower.ticks_left - 1) + lens.lag),
  }))

  pass.fill_with_alpha(:premultiplied, pixel => {
    at = pixel.position_2d()
    ragged = (noise(at * 0.2 + lens.time * 0.6) - 0.5) * 5
    var wetness: F32 = 0
    for cloud in clouds.items() {
      inside = smoothstep(shower_radius + 3, shower_radius - 4, (at - cloud.at).length() + ragged)
      wetness = max(wetness, inside * cloud.thickness)
    }

    var color = transparent
    if wetness <= 0 { return color }

    paint(edit color, gloom, wetness * 0.8)
    paint(
      edit color,
      water,
      max(streaks(lens.on_screen(at), lens.time) * 0.55, splashes(at, lens) * 0.5) * wetness,
    )
    color
  })
}

// Streaks are measured in pixels, so they look alike at any zoom.
fn streaks(pixel: Vec2, time: F32) -> F32 {
  across = (pixel.x + pixel.y * 0.25) / 5
  lane = scatter(vec2(floor(across), 0))
  along = fract(pixel.y / 70 - time * (3 + lane.x * 2) + lane.y)
  smoothstep(0.22, 0.05, (fract(across) - 0.5).abs()) * smoothstep(0.68, 1, along)
}

fn splashes(at: Vec2, lens: Lens) -> F32 {
  cell = (at / 2.5).map(floor)
  luck = scatter(cell)
  spread = fract(lens.time * 1.6 + luck.x * 9)
  distance = ((at - (cell + 0.35 + luck * 0.3) * 2.5) * vec2(1, 1.5)).length()
  cover((distance - spread * 0.8).abs() - 0.03, lens.pixel) * (1 - spread)
}
