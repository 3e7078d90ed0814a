// The spruces, which grow in groves and carry snow on their boughs. They're only scenery.
import gpu
import graphics { RenderPass }
import shading { Quad, Rgba, Vec2, mix, noise, sin, smoothstep, srgb, transparent, vec2 }
import ../dice { Dice }
import ../land
import ./colors
import ./lens { Lens }
import ./shapes { cover, limb, paint }
import ./standing { Spot, Stance }

const needles = srgb(0x2c6658)
const frosted = srgb(0x6f9f9c)
const bark = srgb(0x4a382e)

// In a tree's own units, its boughs reach from here to its top.
const skirt: F32 = 0.35
const top: F32 = 3.1

// `size` is half its width, in paces. `quirk` is a number from 0.0 to 1.0 that makes it its own.
pub data Tree { at: Vec2, size: F32, quirk: F32 }

// The dens begin in clearings.
pub fn plant(dens: [Vec2]) -> List<Tree> {
  var dice = Dice(7), trees = List<Tree>()
  for _ in 0..5000 {
    at = vec2(dice.roll(), dice.roll()) * land.size
    grove = noise(at * 0.03) * 0.6 + noise(at * 0.11) * 0.4
    tree = Tree { at, size: dice.between(1.2, 2.3), quirk: dice.roll() }
    is_in_clearing = dens.any(den => land.is_within(den + vec2(0, 3), at, 11))
    if dice.chance(0.025 + smoothstep(0.56, 0.72, grove)) and not is_in_clearing {
      trees.push(tree)
    }
  }

  trees.sorted_by(tree => tree.at.y)
}

// The sun is low in the north-west, so the shadows are long.
pub fn draw_shadows(edit pass: RenderPass, trees: gpu.Buffer<Tree>) {
  pass.draw_quads(
    trees,
    :alpha,
    tree => {
      down = vec2(1.3, 0.55) * tree.size
      Quad { center: tree.at + down * 0.85, across: vec2(0.45, -0.55) * tree.size, down }
    },
    (pixel, _) => {
      half_width = min(pixel.uv.y * 5, 1 - pixel.uv.y)
      colors.shadow.with_alpha(
        smoothstep(0.1, -0.15, (pixel.uv.x * 2 - 1).abs() - half_width) * 0.3
      )
    },
  )
}

// A tree hides any animal that's drawn later and stands behind it.
pub fn draw(edit pass: RenderPass, lens: Lens, trees: gpu.Buffer<Tree>) {
  standing.draw(
    edit pass,
    lens,
    trees,
    :test_and_write,
    tree => Stance { foot: tree.at, size: tree.size, height: top + 0.1 },
    (tree, spot) => tree.look(spot, lens),
  )
}

fn Tree.look(self, spot: Spot, lens: Lens) -> Rgba {
  x = spot.point.x - sin(lens.time * 0.9 + @at.x * 0.06) * spot.point.y.powi(2) * 0.007
  var color = transparent
  paint(edit color, bark, cover(limb(spot.point, vec2(0, 0), vec2(0, 1), 0.08, 0.06), spot.blur))

  // Each tier is a ragged cone that overlaps the one below.
  rough = noise(vec2(x * 7 + @quirk * 90, spot.point.y * 3)) - 0.5

  // From afar the needles are paler, so that the wolves stand out from them.
  green = needles.mix(frosted, smoothstep(0.07, 0.28, lens.farness))
    * mix(1.1, 0.55, smoothstep(-0.25, 0.35, x))
  for tier in 0..4 {
    hem = skirt + F32(tier) * 0.6
    height = (spot.point.y - hem + x.abs() * 0.1 + rough * 0.16) / (1.25 - F32(tier) * 0.12)
    outline = max(x.abs() - (0.92 - F32(tier) * 0.17) * (1 - height), -height)
    snow = smoothstep(0.28, 0.34, height + rough * 0.3 - x * 0.12 - @quirk * 0.12)
    lit_snow = colors.snow.mix(colors.shadow, smoothstep(-0.2, 0.4, x) * 0.5)
    paint(edit color, green.mix(lit_snow, snow * 0.92), cover(outline, spot.blur))
  }

  color
}
