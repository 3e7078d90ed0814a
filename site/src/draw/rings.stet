// Rings on the ground: the howls of a pack that's gathering, and the mark that it means to answer.
import gpu
import graphics { RenderPass }
import shading { Quad, Rgba, Vec2, fract, sin, step }
import ../forest { Forest }
import ./colors
import ./lens { Lens }
import ./shapes { cover }

// A ring with no `dashes` is unbroken.
pub data Ring { at: Vec2, radius: F32, color: Rgba, dashes: F32 = 0 }

pub const target_radius: F32 = 5

pub fn of_disputes(forest: Forest, lens: Lens) -> List<Ring> {
  var rings = List<Ring>()
  for pack in forest.packs {
    march = pack.disputes.march else continue
    color = colors.bright(pack.id).mix(colors.dark(pack.id), 0.6)
    rings.push(Ring { at: march.at, radius: target_radius, color: color.opaque(), dashes: 10 })
    if march.stage != :gathering { continue }

    for k in 0..3 {
      spread = fract(lens.time * 0.45 + F32(k) / 3)
      rings.push(Ring {
        at: pack.den,
        radius: 3 + spread * 24,
        color: color.with_alpha((1 - spread) * 0.8),
      })
    }
  }

  rings
}

pub fn draw(edit pass: RenderPass, lens: Lens, rings: [Ring]) {
  half_width = max(lens.pixel * 0.8, 0.08)
  pass.draw_quads(
    gpu.Buffer.of(rings),
    :alpha,
    ring => Quad.square(ring.at, ring.radius + half_width * 2),
    (pixel, ring) => {
      offset = pixel.position_2d() - ring.at
      line = cover((offset.length() - ring.radius).abs() - half_width, lens.pixel)
      dash = step(-0.4, sin((offset.y.atan2(offset.x) + lens.time * 0.4) * ring.dashes))
      ring.color.rgb().with_alpha(ring.color.a * line * dash)
    },
  )
}
