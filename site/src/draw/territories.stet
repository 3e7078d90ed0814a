// A wash of each pack's color over the ground that it treads.
import gpu
import graphics { Texture }
import shading { Rgb, Rgba, Vec2, noise, saturate, smoothstep, transparent, vec2 }
import ../land
import ../tracks { Patch, lattice }
import ./colors
import ./lens { Lens }

// The texture has a premultiplied color for each patch.
pub type Wash { texture: Texture }

pub fn Wash.new() -> Wash {
  Wash { texture: graphics.create_writable_texture(lattice.columns, lattice.rows) }
}

pub fn Wash.update(self, patches: [Patch]) {
  tints = gpu.Buffer.of(
    patches.map(patch => colors.bright(patch.pack).opaque() * saturate(patch.mud * 2.5))
  )

  // Each pixel is the mean of nine patches, which hides their corners.
  @texture.fill((column, row) => {
    var sum = transparent
    for y in -1..=1 {
      for x in -1..=1 {
        near = (row + y).clamp(0, lattice.rows - 1) * lattice.columns
          + (column + x).clamp(0, lattice.columns - 1)
        sum += tints.items()[near]
      }
    }

    sum / 9
  })
}

// As in a watercolor, the edge is ragged and a little darker than the middle. It's bolder from
// afar, where the forest is read as a map.
pub fn Wash.over(self, ground: Rgb, at: Vec2, lens: Lens) -> Rgb {
  tint = @texture.sample(at / land.size)
  depth = tint.a + (noise(at * 0.4) - 0.5) * 0.14 + (noise(at * 1.3) - 0.5) * 0.06
  inside = smoothstep(0.5, 0.58, depth)
  rim = inside * smoothstep(0.9, 0.5, depth)
  boldness = 1 + smoothstep(0.08, 0.3, lens.farness) * 0.5
  color = tint.rgb() / max(tint.a, 0.001)
  ground.mix(color, (inside * 0.22 + rim * 0.14) * boldness)
}
