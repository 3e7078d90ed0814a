// The ground is seen from above, but whatever stands on it is drawn from the side, as on an old
// map.
import gpu
import graphics { Depth, RenderPass }
import shading { Rgba, Vec2, smoothstep, vec2 }
import ../land
import ./batch { Corner }
import ./colors
import ./lens { Lens }

// A figure has its own units, each `size` paces long. In those it stands at (0, 0), faces along x
// and rises along y. It reaches 1.0 to each side, and up to `height`. `facing` is the direction in
// which it's heading.
pub data Stance { foot: Vec2, size: F32, height: F32, facing: Vec2 = vec2(1, 0) }

// A pixel of a figure, and its width, both in the figure's units.
pub data Spot { point: Vec2, blur: F32 }

// This leaves room for a shadow.
const below_foot: F32 = 0.2

// Draws a figure for each item. Those further south are in front, and `look` gives a premultiplied
// color.
pub fn draw<T: Plain>(
  edit pass: RenderPass,
  lens: Lens,
  items: gpu.Buffer<T>,
  depth: Depth,
  stance_of: pure fn(T) -> Stance,
  look: pure fn(T, Spot) -> Rgba,
) {
  batch.draw(
    edit pass,
    lens,
    items,
    depth,
    (item, corner) => {
      stance = stance_of(item)
      if not lens.sees(stance.foot, stance.size * 3) { return none }

      point = vec2(corner.x, if corner.y < 0 { stance.height } else { -below_foot })
      Corner {
        at: stance.place_of(point),
        point,
        distance: 0.9 - 0.8 * stance.foot.y / land.size.y,
      }
    },
    (item, point) => look(item, Spot { point, blur: lens.pixel / stance_of(item).size }),
  )
}

// A figure that heads north or south looks shorter, and slants that way.
fn Stance.place_of(self, point: Vec2) -> Vec2 {
  length = 0.7 + 0.3 * @facing.x.abs()
  forward = vec2(if @facing.x < 0 { -length } else { length }, @facing.y * 0.25)
  @foot + (forward * point.x - vec2(0, point.y)) * @size
}

// The shadow under a figure, which reaches this far to each side.
pub fn shadow(spot: Spot, reach: F32) -> Rgba {
  colors.shadow.opaque() * (smoothstep(1, 0.4, (spot.point / vec2(reach, 0.17)).length()) * 0.28)
}
