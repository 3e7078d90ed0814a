// The light of day and night, and the falling snow. Neither changes what any animal does.
import graphics { RenderPass }
import shading { Rgb, Vec2, floor, modulo, noise, rgb, sin, smoothstep, vec2, white }
import ./lens { Lens }
import ./shapes { scatter }

const seconds_in_a_day = 240

const sunset = rgb(1, 0.76, 0.76)
const moonlight = rgb(0.1, 0.145, 0.31)

// How far the sun has sunk, from 0.0 by day to 1.0 by night. A day begins just after dawn.
fn gloom(time: F32) -> F32 {
  hour = modulo(time, seconds_in_a_day)
  smoothstep(115, 165, hour) * smoothstep(240, 205, hour)
}

pub fn night(time: F32) -> F32 { smoothstep(0.45, 1, gloom(time)) }

fn light(time: F32) -> Rgb {
  evening = white.mix(sunset, smoothstep(0, 0.45, gloom(time)))

  // Mixing square roots makes the light seem to fail evenly.
  evening.map(shading.sqrt).mix(moonlight.map(shading.sqrt), night(time)).map(root => root * root)
}

// The light that reaches a place, past the clouds.
pub fn light_at(at: Vec2, time: F32) -> Rgb {
  cloud = smoothstep(0.5, 0.85, noise(at * 0.009 - vec2(0.016, 0.005) * time))
  light(time) * white.mix(rgb(0.8, 0.84, 0.93), cloud)
}

// Tints all that has been drawn so far.
pub fn shade(edit pass: RenderPass, lens: Lens) {
  pass.fill_with_alpha(:multiply, pixel => light_at(pixel.position_2d(), lens.time).opaque())
}

// The flakes are between the viewer and the ground, so they keep their size at any zoom.
pub fn draw_snowfall(edit pass: RenderPass, lens: Lens) {
  color = light(lens.time).mix(white, 0.45)
  pass.fill_with_alpha(:alpha, pixel => {
    on_screen = lens.on_screen(pixel.position_2d()) / 900
    color.with_alpha(
      max(flakes(on_screen * 9, lens.time), flakes(on_screen * 17 + 5, lens.time) * 0.7)
    )
  })
}

// Each unit square has one flake, which drifts about inside it as the whole layer falls.
fn flakes(at: Vec2, time: F32) -> F32 {
  fallen = at - vec2(0.18, 0.5) * time
  cell = fallen.map(floor)
  luck = scatter(cell)
  flake = cell + 0.2 + luck * 0.6 + vec2(sin(time * 1.3 + luck.y * 40) * 0.12, 0)
  smoothstep(0.014 + luck.x * 0.016, 0.006, (fallen - flake).length()) * 0.85
}
