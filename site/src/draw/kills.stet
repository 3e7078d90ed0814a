// How a kill looks: a fallen deer at first, and then its bones, with a lump for each portion that's
// left and ravens round them.
import gpu
import graphics { RenderPass }
import shading {
  Quad, Rgba, Vec2, direction, fract, noise, sin, smoothstep, srgb, transparent, vec2,
}
import ../forest { Forest }
import ../land { second }
import ./lens { Lens }
import ./shapes { cover, disc, limb, paint }
import ./standing { Spot, Stance }

pub const flesh = srgb(0xa8141e)
const blood = srgb(0xcf3340)
const hide = srgb(0x8a4a22)
const bone = srgb(0xfff4de)
pub const feathers = srgb(0x12121e)

const radius: F32 = 2.6

// A kill that's whole hasn't been divided yet.
data Remains { at: Vec2, is_whole: Bool, portions: i32 }

// `height` is how far above the ground it's flying.
data Raven { at: Vec2, facing: Vec2, height: F32, phase: F32 }

pub fn draw(edit pass: RenderPass, lens: Lens, forest: Forest) {
  var all = forest.meat.scraps.map(left => Remains {
    at: left.at,
    is_whole: false,
    portions: i32(left.portions),
  })

  for pack in forest.packs {
    if pack.hunt.kill is some(kill) {
      all.push(Remains { at: kill.at, is_whole: true, portions: 0 })
    }
  }

  pass.draw_quads(
    gpu.Buffer.of(all),
    :premultiplied,
    remains => Quad.square(remains.at, radius),
    (pixel, remains) => remains.look(pixel.position_2d() - remains.at, lens.pixel),
  )
}

fn Remains.look(self, point: Vec2, blur: F32) -> Rgba {
  var color = transparent
  spatter = (point / vec2(1, 0.75)).length() - 0.8 - noise((point + @at) * 2.4) * 1.3
  paint(edit color, blood, smoothstep(0.15, -0.5, spatter) * 0.94)
  if @is_whole {
    paint(edit color, hide, cover(fallen_deer(point), blur))
    return color
  }

  paint(edit color, bone, cover(ribs(point), blur))
  for k in 0..@portions {
    paint(edit color, flesh, cover(disc(point, portion_place(k), 0.19), blur))
  }

  color
}

// The portions wind outward like the seeds of a sunflower, so that they can be counted.
pub fn portion_place(k: i32) -> Vec2 { direction(F32(k) * 2.4 + 1.2) * (0.65 + F32(k) * 0.06) }

fn fallen_deer(point: Vec2) -> F32 {
  trunk = limb(point, vec2(-0.3, 0), vec2(0.2, 0), 0.2, 0.2)
  neck = limb(point, vec2(0.25, 0), vec2(0.8, -0.2), 0.12, 0.05)
  pair = vec2((point.x.abs() - 0.3).abs(), point.y)
  min(min(trunk, neck), limb(pair, vec2(0, 0.1), vec2(0.1, 0.65), 0.05, 0.02))
}

fn ribs(point: Vec2) -> F32 {
  spine = limb(point, vec2(-0.45, -0.15), vec2(0.55, -0.15), 0.04, 0.04)
  repeated = vec2((fract(point.x * 6) - 0.5) / 6, point.y)
  min(spine, max(limb(repeated, vec2(0, -0.15), vec2(0.03, 0.2), 0.03, 0.02), point.x.abs() - 0.33))
}

// Two ravens wheel down to each heap of scraps.
pub fn draw_ravens(edit pass: RenderPass, lens: Lens, forest: Forest) {
  var ravens = List<Raven>()
  since_second = (F32(forest.ticks % second) - lens.lag) / second
  for left in forest.meat.scraps {
    aloft = smoothstep(4, 1, F32(left.seconds) + since_second)
    for k in 0..2 {
      phase = left.at.x + F32(k) * 2.6
      around = direction(phase - aloft * 5)
      facing = around.perpendicular().mix(around * -1, 1 - aloft)
      ravens.push(Raven {
        at: left.at + around * (1.4 + aloft * 5),
        facing,
        height: aloft * 7,
        phase,
      })
    }
  }

  standing.draw(
    edit pass,
    lens,
    gpu.Buffer.of(ravens),
    :ignore,
    raven => Stance {
      foot: raven.at - vec2(0, raven.height),
      size: 0.8,
      height: 1.4,
      facing: raven.facing,
    },
    (raven, spot) => feathers.opaque()
      * (cover(raven.outline(spot, lens.time), spot.blur) * smoothstep(7, 6, raven.height)),
  )
}

fn Raven.outline(self, spot: Spot, time: F32) -> F32 {
  flying = smoothstep(0, 0.3, @height)
  peck = smoothstep(0.3, 0.9, sin(time * 4 + @phase)) * (1 - flying)
  head = vec2(0.3, 0.62).mix(vec2(0.42, 0.28), peck)
  body = limb(spot.point, vec2(0.1, 0.42), vec2(-0.6, 0.28), 0.19, 0.04)
  beak = limb(spot.point, head, head + vec2(0.3, -0.25 * peck), 0.12, 0.01)
  tip = vec2(-0.3, 0.4 + sin(time * 16 + @phase) * 0.6 * flying + flying * 0.25)
  leg = limb(spot.point, vec2(0, 0.3), vec2(0.03, flying * 0.3), 0.025, 0.02)
  min(min(body, beak), min(leg, limb(spot.point, vec2(0.05, 0.45), tip, 0.17, 0.04)))
}
