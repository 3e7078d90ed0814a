// Rings on the ground: howls, the marks that packs mean to answer, a wolf's company, a tool's
// reach and an entry's ground.
import gpu
import graphics { RenderPass }
import shading { Quad, Rgba, Vec2, fract, sin, srgb, step, white }
import ../air
import ../camera { Camera }
import ../entry { Entry, ground_radius }
import ../forest { Forest }
import ../hand { Hand }
import ../pack { company_radius }
import ../weather { shower_radius }
import ../wolf { Wolf }
import ./colors
import ./lens { Lens }
import ./shapes { cover }
import ./sky

// A ring with no `dashes` is unbroken.
pub data Ring { at: Vec2, radius: F32, color: Rgba, dashes: F32 = 0 }

pub const target_radius: F32 = 5

pub fn of_disputes(forest: Forest, lens: Lens) -> List<Ring> {
  var rings = List<Ring>()
  for pack in forest.packs {
    march = pack.disputes.march else continue
    color = colors.bright(pack.id).mix(colors.dark(pack.id), 0.6 * (1 - sky.night(lens.time)))
    rings.push(Ring { at: march.at, radius: target_radius, color: color.opaque(), dashes: 10 })
    if march.stage != :gathering { continue }

    for k in 0..3 {
      spread = fract(lens.time * 0.45 + F32(k) / 3)
      rings.push(Ring {
        at: pack.den,
        radius: 3 + spread * 24,
        color: color.with_alpha(1 - spread * spread),
      })
    }
  }

  rings
}

pub const company_color = srgb(0xf0a010)

// Packmates inside this ring are the wolf's companions.
pub fn of_company(wolf: Wolf, lens: Lens) -> Ring {
  Ring {
    at: lens.ease(wolf.at, wolf.stride),
    radius: company_radius,
    color: company_color.opaque(),
  }
}

pub const rain_color = srgb(0x4a78d0)

pub const look_color = srgb(0xe0207a)

// With Look in hand, this shows where the keyboard is aiming. Enter follows a wolf that's inside
// it.
pub fn of_aim(camera: Camera) -> Ring {
  Ring { at: camera.aim(), radius: camera.leeway(), color: look_color.opaque() }
}

pub const ground_color = srgb(0x141b2d)

// The ground of an entry in the chronicle. The white on each side parts it from the borders.
pub fn of_ground(entry: Entry, lens: Lens) -> List<Ring> {
  ring = Ring { at: entry.at, radius: ground_radius, color: ground_color.opaque() }
  gap = half_width_in(lens) * 1.6
  halo = [-gap, gap].map(by => Ring { ..ring, radius: ring.radius + by, color: white.opaque() })
  halo + [ring]
}

// How far the tool in hand would reach.
pub fn of_hand(hand: Hand, forest: Forest) -> List<Ring> {
  at = hand.at else return []
  match hand.tool {
    :look => []
    :rain => [Ring { at, radius: shower_radius, color: rain_color.opaque() }]
    :forge => [
      Ring { at, radius: air.reach, color: colors.bright(hand.scent_for(forest, at)).opaque() },
    ]
  }
}

fn half_width_in(lens: Lens) -> F32 { max(lens.farness * 1.1, 0.08) }

pub fn draw(edit pass: RenderPass, lens: Lens, rings: [Ring]) {
  half_width = half_width_in(lens)
  pass.draw_quads(
    gpu.Buffer.of(rings),
    :alpha,
    ring => Quad.square(ring.at, ring.radius + half_width * 2),
    (pixel, ring) => {
      offset = pixel.position_2d() - ring.at
      line = cover((offset.length() - ring.radius).abs() - half_width, lens.pixel)
      dash = step(-0.4, sin((offset.y.atan2(offset.x) + lens.time * 0.4) * ring.dashes))
      ring.color.rgb().with_alpha(ring.color.a * line * dash)
    },
  )
}
