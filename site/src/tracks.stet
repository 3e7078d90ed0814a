// What wolves leave underfoot: their pawprints, and how trodden each patch of ground is.
import shading { Vec2, saturate, smoothstep }
import ./land { Lattice, second }
import ./roster { PackId, pack_count }
import ./scent { rain_aging }

pub const lattice = Lattice(3)

// A pawprint shows for this many ticks.
pub const print_lifetime = 80 * second

// `heading` has a length of 1.0, and `tick` is when it was made. `wear` is that of its patch then.
pub data Print { at: Vec2, heading: Vec2, pack: PackId, tick: Int, wear: u32 = 0 }

// `mud` grows as wolves cross the patch. It belongs to one pack, and any other has to tread it out
// before the patch becomes theirs.
pub data Patch { pack: PackId = 0, mud: F32 = 0 }

// A patch with this much mud is part of its pack's territory.
const held: F32 = 0.12

const most_mud: F32 = 1.5
const tread_radius: F32 = 3.5

// The oldest prints come first. Rain ages them as it does marks, but there are too many to visit.
// So `wear` counts, for each patch, the ticks by which rain has aged whatever lay there. It wraps
// round, and a print is older by as much as it has grown since.
pub type Tracks {
  pub readonly prints: Deque<Print>,
  pub readonly patches: List<Patch>,
  pub readonly wear: List<u32>,
}

pub fn Tracks.new() -> Tracks {
  count = lattice.cell_count()
  Tracks { prints: Deque(), patches: List.filled(count, Patch {}), wear: List.filled(count, 0) }
}

pub fn Tracks.tread(edit self, print: Print) {
  @prints.push_back(Print { ..print, wear: @wear[lattice.cell_of(print.at)] })
  lattice.around(print.at, tread_radius, (cell, middle) => {
    nearness = saturate(1 - (middle - print.at).length() / tread_radius)
    @patches[cell].tread(print.pack, nearness * 0.2)
  })
}

fn Patch.tread(edit self, pack: PackId, mud: F32) {
  if @pack == pack {
    @mud = min(@mud + mud, most_mud)
  } else if @mud > mud * 2 {
    @mud -= mud * 2
  } else {
    (@pack, @mud) = (pack, mud)
  }
}

// Fresh snow slowly covers the tracks. Call this once a second.
pub fn Tracks.snow_over(edit self, now: Int) {
  for edit patch in @patches { patch.mud *= 0.97 }
  while @prints.size > 0 and now - @prints[0].tick > print_lifetime { _ = @prints.pop_front() }
}

// A tick of rain thins the mud, most of all in the middle of the shower, and wears the prints.
pub fn Tracks.rinse(edit self, at: Vec2, radius: F32) {
  lattice.around(at, radius, (cell, middle) => {
    distance = (middle - at).length()
    @patches[cell].mud *= 1 - 0.3 * smoothstep(radius, radius * 0.6, distance)
    if distance <= radius - 2 { @wear[cell] = @wear[cell] +% rain_aging }
  })
}

pub fn Patch.holder(self) -> PackId? {
  if @mud >= held { @pack } else { none }
}

pub fn Tracks.holder_at(self, at: Vec2) -> PackId? { @patches[lattice.cell_of(at)].holder() }

// The number of patches that a pack holds, of those whose middles are within `radius` of a place.
pub fn Tracks.holding_near(self, pack: PackId, at: Vec2, radius: F32) -> Int {
  var count = 0
  lattice.around(at, radius, (cell, middle) => {
    if land.is_within(middle, at, radius) and @patches[cell].holder() == pack { count += 1 }
  })

  count
}

// The number of patches that each pack holds.
pub fn Tracks.holdings(self) -> List<Int> {
  var counts = List.filled(pack_count, 0)
  for patch in @patches {
    if patch.holder() is some(pack) { counts[pack] += 1 }
  }

  counts
}
