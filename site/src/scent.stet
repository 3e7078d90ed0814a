// The scent marks on the snow. Other modules can only change them through these methods, so the
// rules here hold whatever the wolves or the viewer do.
import shading { Vec2 }
import ./roster { PackId }

// A mark is gone once it's this many ticks old.
pub const lifetime = 700

// A tick of rain ages a mark as much as this many dry ones.
pub const rain_aging = 60

// Marks are numbered in the order that they were laid. Nothing in one tells whether it was forged.
pub data Mark { number: Int, pack: PackId, at: Vec2, age: Size }

// `laid` is the number that the next mark will have.
pub type Scent { pub readonly marks: List<Mark> = [], pub readonly laid: Int = 0 }
  claim every mark in @marks { mark.age < lifetime and mark.number < @laid }
  // Whatever a method does, each mark is either newly laid, or an earlier one that's no fresher.
  claim every method {
    every mark in @marks {
      mark.number >= old @laid or any earlier in old @marks { has_only_aged(earlier, mark) }
    }
  }
  claim every method except [take_back] { @laid >= old @laid }

spec fn has_only_aged(earlier: Mark, later: Mark) -> Bool {
  later.number == earlier.number
    and later.pack == earlier.pack
    and identical(later.at, earlier.at)
    and later.age >= earlier.age
}

pub fn Scent.new() -> Scent { Scent {} }

// A new mark lies beside any others, and takes nothing from them.
pub fn Scent.lay(edit self, pack: PackId, at: Vec2) {
  claim identical(@marks, old @marks + [Mark { number: old @laid, pack, at, age: 0 }])

  @marks.push(Mark { number: @laid, pack, at, age: 0 })
  @laid += 1
}

// Leaves the snow as it was before the mark with this number was laid.
pub fn Scent.take_back(edit self, first: Int) {
  claim identical(@marks, (old @marks).filter(mark => mark.number < first)) and @laid == first

  @marks.retain(mark => mark.number < first)
  @laid = first
}

// Lets one tick pass. `is_wet` has a place's weather.
pub fn Scent.fade(edit self, is_wet: pure fn(Vec2) -> Bool) {
  claim identical(
    @marks,
    (old @marks)
      .map(mark => Mark { ..mark, age: mark.age + (if is_wet(mark.at) { rain_aging } else { 1 }) })
      .filter(mark => mark.age < lifetime),
  )

  for edit mark in @marks {
    mark.age += if is_wet(mark.at) { rain_aging } else { 1 }
  }

  @marks.retain(mark => mark.age < lifetime)
}

// This falls from 1.0 for a fresh mark toward 0.0.
pub fn Mark.strength(self) -> F32 { 1 - F32(@age) / F32(lifetime) }
