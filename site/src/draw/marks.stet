// How scent looks: a stain in its pack's color, which shrinks and pales as it ages.
import gpu
import graphics { RenderPass }
import shading { Quad, Rgb, Vec2, clamp, noise, smoothstep, vec2 }
import ../scent { Mark }
import ./colors
import ./lens { Lens }
import ./shapes { cover }

pub data Stain { at: Vec2, color: Rgb, strength: F32 }

const halo_radius: F32 = 3.2

pub fn stains_of(marks: [Mark]) -> gpu.Buffer<Stain> {
  gpu.Buffer.of(marks.map(mark => Stain {
    at: mark.at,
    color: colors.bright(mark.pack),
    strength: mark.strength(),
  }))
}

pub fn draw(edit pass: RenderPass, lens: Lens, stains: gpu.Buffer<Stain>) {
  pass.draw_quads(
    stains,
    :alpha,
    stain => Quad.square(stain.at, halo_radius),
    (pixel, stain) => {
      distance = (pixel.position_2d() - stain.at).length()
      radius = (0.4 + stain.strength * 0.6) * clamp(lens.farness * 3, 0.5, 1)
        * (0.75 + noise(pixel.position_2d() * 2.2) * 0.5)
      core = cover(distance - radius, lens.pixel) * smoothstep(0, 0.4, stain.strength)
      halo = smoothstep(halo_radius, 0, distance).powi(2) * stain.strength * 0.5
      stain.color.with_alpha(max(core, halo))
    },
  )
}

const glow_radius: F32 = 7

// By night the scent itself can be seen, as a wolf might picture it, drifting up from each mark.
pub fn draw_glow(edit pass: RenderPass, lens: Lens, stains: gpu.Buffer<Stain>, night: F32) {
  if night <= 0 { return }

  pass.draw_quads(
    stains,
    :screen,
    stain => Quad.square(stain.at, glow_radius),
    (pixel, stain) => {
      at = pixel.position_2d()
      distance = (at - stain.at).length()
      wisps = 0.4 + noise(at * 0.45 + vec2(-0.2, 0.7) * lens.time) * 1.2
      haze = smoothstep(glow_radius, 0, distance).powi(3) * wisps * 0.3
      ember = smoothstep(clamp(lens.farness * 4, 0.7, 1.4), 0.2, distance)
      (stain.color + ember * 0.12).opaque() * (min(haze + ember, 1) * stain.strength * night * 0.85)
    },
  )
}
