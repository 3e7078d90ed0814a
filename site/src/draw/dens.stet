// How a den looks: a cave in a snow-capped rock.
import gpu
import graphics { RenderPass }
import shading { Rgb, Rgba, Vec2, noise, smoothstep, srgb, transparent, vec2 }
import ./colors
import ./lens { Lens }
import ./shapes { cover, disc, paint }
import ./standing { Spot, Stance }

pub const darkness = srgb(0x15131c)
const stone = srgb(0x7b7f90)

data Den { at: Vec2, color: Rgb }

// There's a place for each pack's den.
pub fn draw(edit pass: RenderPass, lens: Lens, places: [Vec2]) {
  standing.draw(
    edit pass,
    lens,
    gpu.Buffer.of(List.filled_by(places.size, pack => Den {
      at: places[pack],
      color: colors.bright(pack),
    })),
    :test_and_write,
    den => Stance { foot: den.at, size: 3.6, height: 1.1 },
    (den, spot) => den.look(spot),
  )
}

fn Den.look(self, spot: Spot) -> Rgba {
  point = spot.point
  rough = noise(point * 4 + @at) - 0.5
  boulders = min(disc(point, vec2(-0.05, 0.18), 0.66), disc(point, vec2(0.5, 0.05), 0.38))
  mound = min(boulders, disc(point, vec2(-0.6, 0.02), 0.28)) + rough * 0.14
  rock = cover(max(mound, -point.y - 0.04 + rough * 0.08), spot.blur)

  var color = transparent
  paint(edit color, stone.mix(@color, 0.25) * (0.75 - point.x * 0.35 + rough * 0.4), rock)
  paint(
    edit color,
    colors.snow,
    rock * smoothstep(0.52, 0.56, point.y + point.x.abs() * 0.32 + rough * 0.25),
  )
  paint(
    edit color,
    darkness,
    rock * cover(disc(point, vec2(-0.05, 0.06), 0.3) + rough * 0.08, spot.blur),
  )
  color
}
