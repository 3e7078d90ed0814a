// Shapes, as the distance from a point to their outline. That's negative inside them.
import shading { Rgb, Rgba, Vec2, mix, random, saturate, vec2 }

pub fn disc(point: Vec2, center: Vec2, radius: F32) -> F32 { (point - center).length() - radius }

// A stroke with round ends, whose radius changes along it.
pub fn limb(point: Vec2, from: Vec2, to: Vec2, first_radius: F32, last_radius: F32) -> F32 {
  span = to - from
  along = saturate((point - from).dot(span) / max(span.length_squared(), 0.00001))
  (point - from - span * along).length() - mix(first_radius, last_radius, along)
}

// How much of a pixel that's `blur` wide a shape covers.
pub fn cover(distance: F32, blur: F32) -> F32 { saturate(0.5 - distance / blur) }

// Paints a color over a premultiplied one.
pub fn paint(edit under: Rgba, color: Rgb, alpha: F32) { under = under.mix(color.opaque(), alpha) }

// Two numbers from 0.0 to 1.0, which look random and are always the same for a cell of whole
// numbers.
pub fn scatter(cell: Vec2) -> Vec2 {
  seed = u32.wrap(cell.x.to_int_clamped(-99_999, 99_999)) *% 15_731
    +% u32.wrap(cell.y.to_int_clamped(-99_999, 99_999)) *% 789_221
  vec2(random(seed), random(seed +% 1))
}
