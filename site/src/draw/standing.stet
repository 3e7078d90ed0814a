// The ground is seen from above, but whatever stands on it is drawn from the side, as on an old
// map.
import gpu
import graphics { Depth, RenderPass }
import shading { Rgba, Vec2, vec2, vec4 }
import ../land
import ./lens { Lens }

// A figure has its own units, each `size` paces long. In those it stands at (0, 0), faces along x
// and rises along y. It reaches 1.0 to each side, and up to `height`. `facing` is the direction in
// which it's heading.
pub data Stance { foot: Vec2, size: F32, height: F32, facing: Vec2 = vec2(1, 0) }

// A pixel of a figure, and its width, both in the figure's units.
pub data Spot { point: Vec2, blur: F32 }

// This leaves room for a shadow.
const below_foot: F32 = 0.2

// Draws a figure for each item. Those further south are in front, and `look` gives a premultiplied
// color.
pub fn draw<T: Plain>(
  edit pass: RenderPass,
  lens: Lens,
  items: gpu.Buffer<T>,
  depth: Depth,
  stance_of: pure fn(T) -> Stance,
  look: pure fn(T, Spot) -> Rgba,
) {
  pass.draw(
    :triangle_strip,
    4,
    items.size,
    :premultiplied,
    (corner, k) => {
      stance = stance_of(items.items()[k])
      if not lens.sees(stance.foot, stance.size * 3) { return none }

      x: F32 = if corner % 2 == 0 { -1 } else { 1 }
      point = vec2(x, if corner < 2 { stance.height } else { -below_foot })
      on_screen = lens.view.project(stance.place_of(point))
      distance = 0.9 - 0.8 * stance.foot.y / land.size.y
      (vec4(on_screen.x, on_screen.y, distance, 1), Spot { point, blur: lens.pixel / stance.size })
    },
    (_, spot, k) => {
      color = look(items.items()[k], spot)
      if color.a < 0.02 { none } else { color }
    },
    depth: depth,
  )
}

// A figure that heads north or south looks shorter, and slants that way.
fn Stance.place_of(self, point: Vec2) -> Vec2 {
  length = 0.7 + 0.3 * @facing.x.abs()
  forward = vec2(if @facing.x < 0 { -length } else { length }, @facing.y * 0.25)
  @foot + (forward * point.x - vec2(0, point.y)) * @size
}
