// What can be smelled where. The marks are sorted by place, so that a sniff only tries those
// nearby.
import shading { Vec2 }
import ./land { Lattice, second }
import ./nerve { Smell }
import ./roster { PackId }
import ./scent { Mark }

// A fresh mark can be smelled from this far away. Its reach shrinks to nothing as it ages.
pub const reach = 13

const lattice = Lattice(reach)

pub type Air { cells: List<List<Mark>> }

// `stranger` is the foreign mark that smells strongest.
pub data Sniff { smell: Smell = Smell {}, stranger: Mark? = none }

pub fn Air.of(marks: [Mark]) -> Air {
  var cells = List.filled(lattice.cell_count(), List<Mark>())
  for mark in marks { cells[lattice.cell_of(mark.at)].push(mark) }
  Air { cells }
}

// How strongly one mark smells at a place, from 0 to 100.
fn whiff(mark: Mark, at: Vec2) -> Size {
  (dx, dy) = (mark.at.x - at.x, mark.at.y - at.y)
  ((mark.strength() - (dx * dx + dy * dy) / (reach * reach)) * 100).to_int_clamped(0, 100)
}

pub fn Air.sniff(self, at: Vec2, pack: PackId) -> Sniff {
  var sniff = Sniff {}, strongest = 0
  lattice.around(at, reach, (cell, _) => {
    for mark in @cells[cell] {
      amount = whiff(mark, at)
      if mark.pack == pack {
        sniff.smell.own += amount
      } else {
        sniff.smell.foreign += amount
        if amount > strongest { (strongest, sniff.stranger) = (amount, mark) }
      }
    }
  })

  sniff
}

// Whether a stranger has lately marked where this pack's scent already was. A lone wolf stops at
// the first whiff, so this is the work of a large party, or of a forger.
pub fn Air.is_trespass(self, stranger: Mark, pack: PackId) -> Bool {
  if stranger.age > 25 * second { return false }

  var overlaid = 0
  lattice.around(stranger.at, reach, (cell, _) => {
    for mark in @cells[cell] {
      if mark.pack == pack and mark.number < stranger.number {
        overlaid += whiff(mark, stranger.at)
      }
    }
  })

  overlaid >= 45
}
