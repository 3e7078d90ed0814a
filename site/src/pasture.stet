// What a deer can sense from each patch of ground: the tracks underfoot, the deer around it and any
// wolf that's close. It knows nothing of packs, marks or borders.
import shading { Vec2, saturate, vec2 }
import ./land
import ./tracks { Patch, lattice }

// `unease` runs from 0.0 on clean snow to 1.0 on well-trodden ground. `pull` leads away from tracks
// and from crowds, and along with the other deer.
pub data Feel { unease: F32, pull: Vec2 }

// Deer run from a wolf that's this close.
pub const flight_distance = 5.5

// `deer` has the number of one deer in each patch, as of the last count. Each part of a Feel has a
// list of its own, since a browser reads plain numbers far faster than it does records.
pub type Pasture {
  unease: List<F32>,
  pull_east: List<F32>,
  pull_south: List<F32>,
  wolves: List<Vec2?>,
  deer: List<Int?>,
  crowds: List<F32>,
  flows: List<Vec2>,
}

pub fn Pasture.new() -> Pasture {
  count = lattice.cell_count()
  Pasture {
    unease: List.filled(count, 0),
    pull_east: List.filled(count, 0),
    pull_south: List.filled(count, 0),
    wolves: List.filled(count, none),
    deer: List.filled(count, none),
    crowds: List.filled(count, 0),
    flows: List.filled(count, Vec2.zero()),
  }
}

pub inline fn Pasture.feel_at(self, at: Vec2) -> Feel {
  cell = lattice.cell_of(at)
  Feel { unease: @unease[cell], pull: vec2(@pull_east[cell], @pull_south[cell]) }
}

// A wolf within a deer's flight distance of this place, if there is one.
pub fn Pasture.wolf_near(self, at: Vec2) -> Vec2? {
  wolf = try @wolves[lattice.cell_of(at)]
  if land.is_within(wolf, at, flight_distance) { wolf } else { none }
}

// Each patch keeps the wolf that's nearest to its middle.
pub fn Pasture.watch(edit self, wolves: [Vec2]) {
  @wolves.fill(none)
  for wolf in wolves {
    lattice.around(wolf, flight_distance, (cell, middle) => {
      if @wolves[cell] is some(other) and land.is_within(other, middle, (wolf - middle).length()) {
        return
      }

      @wolves[cell] = wolf
    })
  }
}

pub fn Pasture.deer_around(self, at: Vec2, distance: F32) -> List<Int> {
  var found = List<Int>()
  lattice.around(at, distance, (cell, _) => {
    if @deer[cell] is some(id) { found.push(id) }
  })

  found
}

pub fn Pasture.forget_deer(edit self) {
  @deer.fill(none)
  @crowds.fill(0)
  @flows.fill(Vec2.zero())
}

// Counts a deer toward the next survey.
pub fn Pasture.count(edit self, id: Int, at: Vec2, heading: Vec2) {
  cell = lattice.cell_of(at)
  @deer[cell] = id
  @crowds[cell] += 1
  @flows[cell] += heading
}

// Works out how each patch feels, from the tracks and from the deer that have been counted.
pub fn Pasture.survey(edit self, patches: [Patch]) {
  @unease = patches.map(patch => saturate(patch.mud * 1.6))
  for row in 0..lattice.rows {
    for column in 0..lattice.columns {
      cell = row * lattice.columns + column
      to_quiet = downhill(@unease, column, row, 1) + downhill(@unease, column, row, 3) * 0.3
      to_room = downhill(@crowds, column, row, 1)
      along = @flows[cell] / (@crowds[cell] + 1)
      pull = to_quiet * 0.42 + to_room * 0.022 + along * 0.12
      (@pull_east[cell], @pull_south[cell]) = (pull.x, pull.y)
    }
  }
}

// Which way the values fall, and how far, between the patches that are `span` away on each side.
fn downhill(values: [F32], column: Int, row: Int, span: Int) -> Vec2 {
  (west, east) = (max(column - span, 0), min(column + span, lattice.columns - 1))
  (north, south) = (max(row - span, 0), min(row + span, lattice.rows - 1))
  vec2(
    values[row * lattice.columns + west] - values[row * lattice.columns + east],
    values[north * lattice.columns + column] - values[south * lattice.columns + column],
  )
}
