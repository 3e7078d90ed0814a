// Draws a great many small quads. They're sent as one long list of triangles, since GPUs are slow
// with instances that have only four corners each.
import gpu
import graphics { Depth, RenderPass }
import shading { Rgba, Vec2, vec2, vec4 }
import ./lens { Lens }

// A corner of a quad. `distance` runs from 0.0 for the nearest things to 1.0, and `point` is the
// corner's place in the item's own units.
pub data Corner { at: Vec2, point: Vec2, distance: F32 = 0.5 }

// `place` is given each corner of a square from (-1, -1) to (1, 1), and returns none to leave the
// item out. `look` returns the premultiplied color at a point of the item.
pub fn draw<T: Plain>(
  edit pass: RenderPass,
  lens: Lens,
  items: gpu.Buffer<T>,
  depth: Depth,
  place: pure fn(T, Vec2) -> Corner?,
  look: pure fn(T, Vec2) -> Rgba,
) {
  pass.draw(
    :triangles,
    items.size * 6,
    1,
    :premultiplied,
    (number, _) => {
      (k, turn) = (u32.wrap(number) / 6, u32.wrap(number) % 6)
      x: F32 = if turn % 2 == 0 { -1 } else { 1 }
      y: F32 = if turn is 0 | 1 | 5 { -1 } else { 1 }
      corner = try place(try items.items().get(k), vec2(x, y))
      on_screen = lens.view.project(corner.at)
      (vec4(on_screen.x, on_screen.y, corner.distance, 1), (k, corner.point))
    },
    (_, (k, point), _) => {
      color = look(try items.items().get(k), point)
      if color.a < 0.01 { none } else { color }
    },
    depth: depth,
  )
}
