// The forest's measures. Places are in paces from its north-west corner, and time is in ticks.
import shading { Vec2, clamp, vec2 }

pub const width = 480
pub const height = 300
pub const size = vec2(width, height)

// The number of ticks in a second.
pub const second = 10

// The nearest place that's at least `margin` from the forest's edge.
pub fn inside(at: Vec2, margin: F32) -> Vec2 {
  vec2(clamp(at.x, margin, size.x - margin), clamp(at.y, margin, size.y - margin))
}

pub fn has(at: Vec2) -> Bool { 0 <= at.x <= width and 0 <= at.y <= height }

pub fn is_within(a: Vec2, b: Vec2, distance: F32) -> Bool {
  (dx, dy) = (a.x - b.x, a.y - b.y)
  dx * dx + dy * dy <= distance * distance
}

// The direction from one place to another, with a length of 1.0.
pub fn toward(from: Vec2, to: Vec2) -> Vec2 {
  claim if has(from) and has(to) and not is_within(to, from, 1) {
    0.9999 <= result.length_squared() <= 1.0001
  }

  (to - from).normalize_or_zero()
}

// A way to cut the forest into square cells, which are numbered in rows from the top.
pub data Lattice { spacing: F32, columns: Size, rows: Size }

pub fn Lattice.new(spacing: Size) -> Lattice {
  Lattice {
    spacing: F32(spacing),
    columns: width.ceil_div(spacing),
    rows: height.ceil_div(spacing),
  }
}

pub fn Lattice.cell_count(self) -> Size { @columns * @rows }

pub fn Lattice.column_of(self, x: F32) -> Int { (x / @spacing).to_int_clamped(0, @columns - 1) }

pub fn Lattice.row_of(self, y: F32) -> Int { (y / @spacing).to_int_clamped(0, @rows - 1) }

// A place beyond the edge counts as being in the nearest cell.
pub fn Lattice.cell_of(self, at: Vec2) -> Int { @row_of(at.y) * @columns + @column_of(at.x) }

// Visits each cell that may have a place within `radius` of `at`, and gives its middle too.
pub fn Lattice.around(self, at: Vec2, radius: F32, visit: fn(Int, Vec2)) {
  for row in @row_of(at.y - radius)..=@row_of(at.y + radius) {
    for column in @column_of(at.x - radius)..=@column_of(at.x + radius) {
      visit(row * @columns + column, vec2(F32(column) + 0.5, F32(row) + 0.5) * @spacing)
    }
  }
}
