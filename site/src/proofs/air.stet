// Why a sniff misses nothing, though it only tries the cells nearby.
part of air

spec fn total(marks: [Mark], at: Vec2, pack: PackId, is_own: Bool) -> Int {
  marks.sum(mark => if (mark.pack == pack) == is_own { whiff(mark, at) } else { 0 })
}

// The total for the cells that come before `end`.
spec fn total_up_to(marks: [Mark], at: Vec2, pack: PackId, is_own: Bool, end: Int) -> Int {
  marks.sum(mark => if lattice.cell_of(mark.at) < end and (mark.pack == pack) == is_own {
    whiff(mark, at)
  } else {
    0
  })
}

spec fn is_smell_up_to(smell: Smell, marks: [Mark], at: Vec2, pack: PackId, end: Int) -> Bool {
  smell.own == total_up_to(marks, at, pack, true, end)
    and smell.foreign == total_up_to(marks, at, pack, false, end)
}

// Whether a sniff at this place tries a cell.
spec fn is_near(cell: Int, at: Vec2) -> Bool {
  lattice.column_of(at.x - reach) <= cell % lattice.columns <= lattice.column_of(at.x + reach)
    and lattice.row_of(at.y - reach) <= cell / lattice.columns <= lattice.row_of(at.y + reach)
}

proof fn add_cell(marks: [Mark], at: Vec2, pack: PackId, cell: Int) {
  claim every is_own: Bool {
    total_up_to(marks, at, pack, is_own, cell + 1)
      == total_up_to(marks, at, pack, is_own, cell) + total(marks_in(marks, cell), at, pack, is_own)
  }
}

// Cells that a sniff passes over would have added nothing.
proof fn skip_cells(marks: [Mark], at: Vec2, pack: PackId, from: Int, to: Int) {
  require from <= to and every cell in from..to { not is_near(cell, at) }
  claim every is_own: Bool {
    total_up_to(marks, at, pack, is_own, to) == total_up_to(marks, at, pack, is_own, from)
  }

  prove every mark in marks {
    is_near(lattice.cell_of(mark.at), at) or whiff(mark, at) == 0
  } by {
    far_cell(mark, at)
  }
}

proof fn all_cells(marks: [Mark], at: Vec2, pack: PackId) {
  claim every smell: Smell {
    is_smell_up_to(smell, marks, at, pack, lattice.cell_count())
      == is_smell_of(smell, marks, at, pack)
  }
}

proof fn far_cell(mark: Mark, at: Vec2) {
  claim is_near(lattice.cell_of(mark.at), at) or whiff(mark, at) == 0

  far_column(mark.at.x, at.x)
  far_row(mark.at.y, at.y)
  out_of_reach(mark, at)
}

// This is a little under `reach`, to leave room for rounding. It's also true of a NaN.
spec fn is_far(gap: F32) -> Bool { not (-12.99 < gap < 12.99) }

proof fn far_column(x: F32, nose: F32) {
  claim lattice.column_of(nose - reach) <= lattice.column_of(x) <= lattice.column_of(nose + reach)
    or is_far(x - nose)
}

proof fn far_row(y: F32, nose: F32) {
  claim lattice.row_of(nose - reach) <= lattice.row_of(y) <= lattice.row_of(nose + reach)
    or is_far(y - nose)
}

proof fn out_of_reach(mark: Mark, at: Vec2) {
  claim if is_far(mark.at.x - at.x) or is_far(mark.at.y - at.y) { whiff(mark, at) == 0 }

  (dx, dy) = (mark.at.x - at.x, mark.at.y - at.y)
  too_faint(mark.strength(), dx * dx + dy * dy)
}

proof fn too_faint(strength: F32, squared: F32) {
  claim if strength <= 1 and not (squared < 168.5) {
    ((strength - squared / 169) * 100).to_int_clamped(0, 100) == 0
  }
}

proof fn beyond_home(mark: Vec2, den: Vec2, at: Vec2) {
  require land.has(den), land.has(at), land.is_within(at, den, 20.01)
  claim land.is_within(mark, den, 45) or is_far(mark.x - at.x) or is_far(mark.y - at.y)

  if is_far(mark.x - at.x) or is_far(mark.y - at.y) { return }

  // The den's move can't be long both across and down, so the mark lies in one of two boxes.
  (moved, gap) = (at - den, mark - den)
  prove -20.1 <= moved.x <= 20.1 and -20.1 <= moved.y <= 20.1
  prove -15 <= moved.x <= 15 or -15 <= moved.y <= 15
  prove -34 <= gap.x <= 34 and -34 <= gap.y <= 34
  prove -29 <= gap.x <= 29 or -29 <= gap.y <= 29
}
