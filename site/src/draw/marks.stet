// How scent looks: a stain in its pack's color, which shrinks and pales as it ages.
import gpu
import graphics { RenderPass }
import shading { Quad, Rgb, Vec2, clamp, noise, smoothstep }
import ../scent { Mark }
import ./colors
import ./lens { Lens }
import ./shapes { cover }

pub data Stain { at: Vec2, color: Rgb, strength: F32 }

const halo_radius: F32 = 3.2

pub fn stains_of(marks: [Mark]) -> gpu.Buffer<Stain> {
  gpu.Buffer.of(marks.map(mark => Stain {
    at: mark.at,
    color: colors.bright(mark.pack),
    strength: mark.strength(),
  }))
}

pub fn draw(edit pass: RenderPass, lens: Lens, stains: gpu.Buffer<Stain>) {
  pass.draw_quads(
    stains,
    :alpha,
    stain => Quad.square(stain.at, halo_radius),
    (pixel, stain) => {
      distance = (pixel.position_2d() - stain.at).length()
      radius = (0.4 + stain.strength * 0.6) * clamp(lens.pixel * 3, 0.5, 1)
        * (0.75 + noise(pixel.position_2d() * 2.2) * 0.5)
      core = cover(distance - radius, lens.pixel) * smoothstep(0, 0.4, stain.strength)
      halo = smoothstep(halo_radius, 0, distance).powi(2) * stain.strength * 0.5
      stain.color.with_alpha(max(core, halo))
    },
  )
}
