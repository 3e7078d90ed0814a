// What can be smelled where. The marks are sorted by place, so that a sniff only tries those
// nearby.
import shading { Vec2 }
import ./land { Lattice, second }
import ./nerve { Smell }
import ./roster { PackId }
import ./scent { Mark }

part proofs/air

// A fresh mark can be smelled from this far away. Its reach shrinks to nothing as it ages.
pub const reach = 13

const lattice = Lattice(reach)

// `marks` remembers, for the proofs, the marks that it was made of.
pub type Air { cells: List<List<Mark>>, pub readonly marks: ProofOnly<List<Mark>> }
  claim @cells.size == lattice.cell_count()
  claim every cell, here in @cells { identical(here, marks_in(@marks, cell)) }

spec fn marks_in(marks: [Mark], cell: Int) -> [Mark] {
  marks.filter(mark => lattice.cell_of(mark.at) == cell)
}

// `stranger` is the foreign mark that smells strongest.
pub data Sniff { smell: Smell = Smell {}, stranger: Mark? = none }

pub fn Air.of(marks: [Mark]) -> Air {
  claim identical(result.marks, marks)

  var cells = List.filled(lattice.cell_count(), List<Mark>())
  for mark in marks { cells[lattice.cell_of(mark.at)].push(mark) }
  Air { cells, marks: proof_only(marks) }
}

// How strongly one mark smells at a place, from 0 to 100.
fn whiff(mark: Mark, at: Vec2) -> Size {
  (dx, dy) = (mark.at.x - at.x, mark.at.y - at.y)
  ((mark.strength() - (dx * dx + dy * dy) / (reach * reach)) * 100).to_int_clamped(0, 100)
}

// No mark can be smelled from 13 paces. One that's fresh can be from 12, and one that has
// half of its life left can be from 9.
pub proof fn how_far_scent_carries(mark: Mark, at: Vec2) {
  (east, south) = (mark.at.x - at.x, mark.at.y - at.y)
  squared = east * east + south * south
  claim if squared >= 13 * 13 { whiff(mark, at) == 0 }
  claim if squared <= 12 * 12 and mark.age == 0 { whiff(mark, at) > 0 }
  claim if squared <= 9 * 9 and mark.age <= 350 { whiff(mark, at) > 0 }
}

// As a mark ages, it never smells stronger.
pub proof fn scent_only_fades(mark: Mark, at: Vec2, age: Size) {
  require mark.age < age < scent.lifetime
  require is_in_forest(mark.at), is_in_forest(at)
  claim whiff(Mark { ..mark, age }, at) <= whiff(mark, at)
}

spec fn is_in_forest(at: Vec2) -> Bool { 0 <= at.x <= 480 and 0 <= at.y <= 300 }

// Whether a smell is the total of every one of these marks at a place: a pack's own, and all
// others.
pub spec fn is_smell_of(smell: Smell, marks: [Mark], at: Vec2, pack: PackId) -> Bool {
  smell.own == marks.sum(mark => if mark.pack == pack { whiff(mark, at) } else { 0 })
    and smell.foreign == marks.sum(mark => if mark.pack != pack { whiff(mark, at) } else { 0 })
}

// How strongly a place smells of all the packs but this one.
pub spec fn strangers_at(marks: [Mark], at: Vec2, pack: PackId) -> Int {
  marks.sum(mark => if mark.pack != pack { whiff(mark, at) } else { 0 })
}

pub spec fn marks_near(marks: [Mark], den: Vec2) -> [Mark] {
  marks.filter(mark => land.is_within(mark.at, den, 45))
}

// No mark that's over 45 paces from a den can be smelled anywhere that the den might move to.
pub proof fn far_marks_are_not_smelled(marks: [Mark], den: Vec2, at: Vec2, pack: PackId) {
  require land.has(den), land.has(at), land.is_within(at, den, 20.01)
  claim strangers_at(marks_near(marks, den), at, pack) == strangers_at(marks, at, pack)

  prove every mark in marks { land.is_within(mark.at, den, 45) or whiff(mark, at) == 0 } by {
    beyond_home(mark.at, den, at)
    out_of_reach(mark, at)
  }
}

pub fn Air.sniff(self, at: Vec2, pack: PackId) -> Sniff {
  claim is_smell_of(result.smell, @marks, at, pack)
  claim (result.stranger is none) == (result.smell.foreign == 0)
  claim if result.stranger is some(mark) { mark.pack != pack and whiff(mark, at) > 0 }

  var sniff = Sniff {}, strongest = 0
  (west, east) = (lattice.column_of(at.x - reach), lattice.column_of(at.x + reach))
  (north, south) = (lattice.row_of(at.y - reach), lattice.row_of(at.y + reach))
  proof skip_cells(@marks, at, pack, 0, north * lattice.columns)
  for row in north..south + 1 {
    invariant is_smell_up_to(sniff.smell, @marks, at, pack, row * lattice.columns)
    invariant if sniff.stranger is none { strongest == 0 and sniff.smell.foreign == 0 }

    first = row * lattice.columns
    proof skip_cells(@marks, at, pack, first, first + west)
    for cell in first + west..first + east + 1 {
      invariant is_smell_up_to(sniff.smell, @marks, at, pack, cell)
      invariant if sniff.stranger is none { strongest == 0 and sniff.smell.foreign == 0 }

      spec before = sniff.smell
      for k, mark in @cells[cell] {
        invariant sniff.smell.own == before.own + total(@cells[cell][..k], at, pack, true)
        invariant sniff.smell.foreign == before.foreign + total(@cells[cell][..k], at, pack, false)
        invariant if sniff.stranger is none { strongest == 0 and sniff.smell.foreign == 0 }

        amount = whiff(mark, at)
        if mark.pack == pack {
          sniff.smell.own += amount
        } else {
          sniff.smell.foreign += amount
          if amount > strongest { (strongest, sniff.stranger) = (amount, mark) }
        }
      }

      proof add_cell(@marks, at, pack, cell)
    }

    proof skip_cells(@marks, at, pack, first + east + 1, first + lattice.columns)
  }

  proof skip_cells(@marks, at, pack, (south + 1) * lattice.columns, lattice.cell_count())
  proof all_cells(@marks, at, pack)
  sniff
}

// Whether a stranger has lately marked where this pack's scent already was. A lone wolf stops at
// the first whiff, so this is the work of a large party, or of a forger.
pub fn Air.is_trespass(self, stranger: Mark, pack: PackId) -> Bool {
  if stranger.age > 25 * second { return false }

  var overlaid = 0
  lattice.around(stranger.at, reach, (cell, _) => {
    for mark in @cells[cell] {
      if mark.pack == pack and mark.number < stranger.number {
        overlaid += whiff(mark, stranger.at)
      }
    }
  })

  overlaid >= 45
}
