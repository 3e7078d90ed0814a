// How wolves look.
import gpu
import graphics { Depth, RenderPass }
import shading {
  Rgb, Rgba, Vec2, clamp, cos, direction, gray, sin, smoothstep, transparent, vec2, white,
}
import ../forest { Forest }
import ../meat { WolfId }
import ../roster { PackId }
import ../wolf { Wolf }
import ./colors
import ./kills
import ./lens { Lens }
import ./shapes { cover, disc, limb, paint }
import ./standing { Spot, Stance }

// `gait` is the angle that its legs have reached in their cycle, and `swing` how far they reach.
// `crouch` is how far its body is lowered, and `gaze` the angle by which its muzzle is raised.
// `silver` is the color of its coat by night.
data Figure {
  stance: Stance,
  gait: F32,
  swing: F32,
  crouch: F32,
  gaze: F32,
  coat: Rgb,
  silver: Rgb,
  has_meat: Bool,
}

pub fn draw(edit pass: RenderPass, lens: Lens, forest: Forest, followed: WolfId?) {
  draw_all(edit pass, lens, forest, followed, (figure, spot) => figure.look(spot))
}

// By night the moon silvers each wolf, so that it stands out from the dark deer and trees.
pub fn draw_moonlit(
  edit pass: RenderPass,
  lens: Lens,
  forest: Forest,
  followed: WolfId?,
  night: F32,
) {
  shine = smoothstep(0.45, 0.7, night)
  if shine <= 0 { return }

  draw_all(edit pass, lens, forest, followed, (figure, spot) => figure.moonlit(spot) * shine)
}

// No tree may hide the wolf that's being followed.
fn draw_all(
  edit pass: RenderPass,
  lens: Lens,
  forest: Forest,
  followed: WolfId?,
  look: pure fn(Figure, Spot) -> Rgba,
) {
  var crowd = List<Figure>(), in_front = List<Figure>()
  for pack in forest.packs {
    for wolf in pack.wolves {
      figure = figure_of(wolf, pack.id, forest.meat.load(wolf.id) > 0, lens)
      if wolf.id == followed { in_front.push(figure) } else { crowd.push(figure) }
    }
  }

  crowd.sort_by(figure => figure.stance.foot.y)
  for (figures, depth) in [(crowd, Depth.test_only), (in_front, Depth.ignore)] {
    standing.draw(edit pass, lens, gpu.Buffer.of(figures), depth, figure => figure.stance, look)
  }
}

fn figure_of(wolf: Wolf, pack: PackId, has_meat: Bool, lens: Lens) -> Figure {
  foot = lens.ease(wolf.at, wolf.stride)

  // From afar a wolf is drawn larger than life, so that it can still be made out.
  size = clamp(lens.farness * 11, 2.3, 4.2)
  Figure {
    stance: Stance { foot, size, height: 1.2, facing: wolf.facing },
    gait: lens.time * 13 + F32(wolf.id % 100),
    swing: min(wolf.stride.length() * 0.4, 0.3),
    crouch: if wolf.errand == :rest { 0.33 } else { 0 },
    gaze: match wolf.errand {
      :roam => -0.35
      :gather if wolf.stride == Vec2.zero() => 0.95
      :feed if wolf.stride == Vec2.zero() => sin(lens.time * 9 + F32(wolf.id % 100)) * 0.15 - 1
      else => 0
    },
    coat: colors.dark(pack).mix(gray(0.07), 0.45),
    silver: colors.bright(pack).mix(white, 0.8),
    has_meat,
  }
}

fn Figure.look(self, spot: Spot) -> Rgba {
  (point, blur) = (spot.point, spot.blur)
  var color = standing.shadow(spot, 0.8)
  paint(edit color, @coat * 0.3, cover(@legs(point, @gait + 3.1), blur))

  (on_body, on_head, outline) = (@on_body(point), @on_head(point), @outline(point))

  // The back is darker than the belly, and the throat is pale.
  fur = (@coat * 1.3).mix(@coat * 0.35, smoothstep(0.4, 0.68, on_body.y))
  throat = smoothstep(0.16, 0.06, (on_head - vec2(0.06, -0.14)).length())
  paint(edit color, fur.mix(gray(0.55), throat * 0.7), cover(outline - blur * 0.2, blur))
  paint(edit color, gray(0.9), cover(eye(on_head), blur) * 0.8)
  if @has_meat {
    paint(edit color, kills.flesh, cover(mouthful(on_head), blur))
  }

  color
}

// A dark rim sets the silver off from the snow, and from a packmate.
fn Figure.moonlit(self, spot: Spot) -> Rgba {
  (point, blur) = (spot.point, spot.blur)
  (on_head, outline) = (@on_head(point), @outline(point))
  var color = transparent
  paint(edit color, gray(0.005), cover(outline - blur * 1.2, blur) * 0.8)
  paint(
    edit color,
    @silver * (0.6 + smoothstep(0.2, 0.6, @on_body(point).y) * 0.4),
    cover(outline - blur * 0.2, blur),
  )
  paint(edit color, gray(0.005), cover(eye(on_head), blur) * 0.8)
  if @has_meat {
    paint(edit color, kills.flesh, cover(mouthful(on_head), blur))
  }

  color
}

fn Figure.on_body(self, point: Vec2) -> Vec2 {
  point + vec2(0, @crouch - sin(@gait * 2) * @swing * 0.08)
}

fn Figure.on_head(self, point: Vec2) -> Vec2 {
  (@on_body(point) - vec2(0.46, 0.68)).rotate(direction(-@gaze))
}

fn Figure.outline(self, point: Vec2) -> F32 {
  min(min(@body(@on_body(point)), head(@on_head(point))), @legs(point, @gait))
}

fn Figure.body(self, point: Vec2) -> F32 {
  trunk = limb(point, vec2(-0.36, 0.53), vec2(0.2, 0.53), 0.13, 0.18)
  neck = limb(point, vec2(0.22, 0.56), vec2(0.46, 0.68), 0.17, 0.12)
  brush = vec2(-0.7, 0.38 + @swing * 0.5)
  tip = brush + vec2(-0.2, @swing * 0.4 - 0.13)
  tail =
    min(limb(point, vec2(-0.46, 0.58), brush, 0.035, 0.08), limb(point, brush, tip, 0.08, 0.015))
  min(min(trunk, neck), tail)
}

// The point is measured from the top of the neck.
fn head(point: Vec2) -> F32 {
  muzzle = limb(point, vec2(0.07, 0.02), vec2(0.34, -0.02), 0.11, 0.035)
  min(muzzle, limb(point, vec2(0.03, 0.09), vec2(0.01, 0.26), 0.06, 0.006))
}

fn eye(point: Vec2) -> F32 { disc(point, vec2(0.15, 0.055), 0.016) }

fn mouthful(point: Vec2) -> F32 { limb(point, vec2(0.29, -0.08), vec2(0.27, -0.2), 0.06, 0.1) }

// A trotting wolf moves a foreleg together with the opposite hind leg.
fn Figure.legs(self, point: Vec2, gait: F32) -> F32 {
  min(@leg(point, 0.24, gait, 0.01), @leg(point, -0.37, gait + 3.1, -0.07))
}

fn Figure.leg(self, point: Vec2, x: F32, gait: F32, bend: F32) -> F32 {
  hip = vec2(x, 0.48 - @crouch)
  paw = vec2(x + sin(gait) * @swing + @crouch, 0.03 + max(cos(gait), 0) * @swing * 0.5)
  knee = hip.mix(paw, 0.55) + vec2(bend, 0)
  min(limb(point, hip, knee, 0.085, 0.04), limb(point, knee, paw, 0.04, 0.034))
}
