// How deer look.
import gpu
import graphics { RenderPass }
import shading { Rgba, Vec2, mix, random, sin, smoothstep, srgb, transparent, vec2 }
import ../herd { Deer }
import ./lens { Lens }
import ./shapes { cover, disc, limb, paint }
import ./standing { Spot, Stance }

pub const size: F32 = 1.15

const russet = srgb(0x7d3a18)
const dun = srgb(0xb9793c)
const cream = srgb(0xf3e6d0)
const antler = srgb(0x3f2c1e)

// `quirk` is a number from 0.0 to 1.0, which sets this deer's coat, its antlers and its timing.
pub data Figure { at: Vec2, heading: Vec2, pace: F32, quirk: F32 }

pub fn figures_of(herd: [Deer]) -> gpu.Buffer<Figure> {
  deer = gpu.Buffer.of(herd)
  gpu.Buffer.filled_by(herd.size, k => {
    one = deer.items()[k]
    Figure { at: one.at, heading: one.heading, pace: one.pace, quirk: random(k) }
  })
}

pub fn draw(edit pass: RenderPass, lens: Lens, figures: gpu.Buffer<Figure>) {
  // From afar a deer is a speck, which has no shadow and is too faint to hide another.
  is_close = lens.farness < 0.13
  if is_close {
    standing.draw(
      edit pass,
      lens,
      figures,
      :test_only,
      figure => figure.stance(lens),
      (_, spot) => standing.shadow(spot, 0.6),
    )
  }

  standing.draw(
    edit pass,
    lens,
    figures,
    if is_close { :test_and_write } else { :test_only },
    figure => figure.stance(lens),
    (figure, spot) => figure.look(spot, lens.time),
  )
}

fn Figure.stance(self, lens: Lens) -> Stance {
  Stance { foot: lens.ease(@at, @heading * @pace), size, height: 1.65, facing: @heading }
}

fn Figure.look(self, spot: Spot, time: F32) -> Rgba {
  // A fleeing deer bounds, and a calm one lowers its head to graze for much of the time.
  fright = smoothstep(0.4, 0.7, @pace)
  gait = time * (if @pace < 0.12 { 3.5 } else { 11 }) + @quirk * 90
  point = spot.point - vec2(0, max(sin(gait), 0) * fright * 0.3)
  grazing = smoothstep(0.1, 0.06, @pace) * smoothstep(-0.2, 0.2, sin(time * 0.6 + @quirk * 700))
  head = vec2(0.42, 0.98).mix(vec2(0.55, 0.3), grazing)
  nose = head + vec2(0.18, -0.05).mix(vec2(0.09, -0.18), grazing)

  swing = sin(gait) * min(0.08 + @pace * 0.4, 0.3)
  legs = min(leg_pair(point, 0.19, swing, fright), leg_pair(point, -0.28, -swing, fright))
  trunk = limb(point, vec2(-0.25, 0.6), vec2(0.16, 0.6), 0.15, 0.15)
  neck = min(limb(point, vec2(0.2, 0.63), head, 0.1, 0.055), limb(point, head, nose, 0.07, 0.03))
  ear = limb(point, head, head + vec2(-0.12, 0.13), 0.04, 0.015)

  var color = transparent
  coat = russet.mix(dun, @quirk) * mix(0.55, 1, smoothstep(0.25, 0.55, point.y))

  // A small figure is thickened, or the snow would outshine it.
  outline = min(min(legs, trunk), min(neck, ear)) - spot.blur * 0.22
  paint(edit color, coat, cover(outline, spot.blur))

  // The finer parts would only be a smear from afar.
  if spot.blur > 0.15 { return color }
  paint(edit color, cream, cover(disc(point, vec2(-0.37, 0.64 + fright * 0.1), 0.06), spot.blur))
  if @quirk < 0.2 {
    paint(edit color, antler, cover(antlers(point - head), spot.blur))
  }

  color
}

// A walking deer's legs cross, and a bounding one's move together.
fn leg_pair(point: Vec2, x: F32, swing: F32, fright: F32) -> F32 {
  near = limb(point, vec2(x, 0.55), vec2(x + swing, 0.01), 0.045, 0.015)
  min(near, limb(point, vec2(x, 0.55), vec2(x + swing * (fright * 1.7 - 1), 0.01), 0.045, 0.015))
}

// The point is measured from the head.
fn antlers(point: Vec2) -> F32 {
  half = vec2(point.x.abs(), point.y)
  beam = limb(half, vec2(0, 0.06), vec2(0.19, 0.33), 0.018, 0.01)
  min(beam, limb(half, vec2(0.1, 0.2), vec2(0.06, 0.36), 0.014, 0.008))
}
