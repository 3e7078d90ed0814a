// How a map of the past looks: a wash over the land that each pack held then, and a thin line round
// what it holds today. Both have the same outline wherever nothing has changed.
import gpu
import graphics { RenderPass }
import shading { Rgb, Vec2, Vec3, floor, noise, saturate, smoothstep, vec2, vec3 }
import ../atlas { Survey }
import ../roster { PackId }
import ../tracks { Patch, lattice }
import ./colors
import ./ground
import ./lens { Lens }
import ./shapes { cover }

// A shader's holder is a pack's number, or this.
const nobody: i32 = -1

// No edge is found from further than this many paces.
const deepest: F32 = 4

// Whose land a place is in, and how many paces it is from that land's edge.
data Region { holder: i32, depth: F32 }

fn buffer_of(holders: [PackId?]) -> gpu.Buffer<i32> {
  gpu.Buffer.of(holders.map(holder => i32(holder else nobody)))
}

pub fn draw_land(edit pass: RenderPass, lens: Lens, survey: Survey) {
  holders = buffer_of(survey.holders)
  pass.fill(pixel => {
    at = pixel.position_2d()
    region_at(holders.items(), at).wash(ground.color_at(at, lens), at, lens)
  })
}

// As in the forest's own wash, the edge is a little darker than the middle.
fn Region.wash(self, snow: Rgb, at: Vec2, lens: Lens) -> Rgb {
  pack = PackId.of(@holder) else return snow
  blots = noise(at * 0.09) * 0.6 + noise(at * 0.4) * 0.3 + noise(at * 1.3) * 0.1
  rim = smoothstep(deepest, 0, @depth)
  snow.mix(colors.bright(pack), (0.34 + blots * 0.18 + rim * 0.16) * saturate(@depth / lens.pixel))
}

pub fn ink(pack: PackId) -> Rgb { colors.dark(pack).mix(colors.bright(pack), 0.4) }

// Each pack's line is just inside its land, so that both show where two packs meet. It bleeds a
// little inward, which tells the side that the pack is on.
pub fn draw_borders(edit pass: RenderPass, lens: Lens, today: [Patch]) {
  holders = buffer_of(today.map(patch => patch.holder()))
  width = max(lens.farness * 1.7, 0.2)
  pass.fill_with_alpha(:alpha, pixel => {
    region = region_at(holders.items(), pixel.position_2d())
    pack = PackId.of(region.holder) else return shading.transparent
    line =
      saturate(region.depth / lens.pixel) * cover(region.depth - width - lens.pixel / 2, lens.pixel)
    bleed = smoothstep(min(width * 5, 2.5), 0, region.depth) * 0.3
    ink(pack).with_alpha(max(line, bleed))
  })
}

// The nine patches round a place vote on whose it is, and the nearer have more say. That rounds off
// their corners, yet at its own middle a patch outvotes all the rest.
fn region_at(holders: [i32], at: Vec2) -> Region {
  // This frays the edges, by too little to give a patch's middle to another.
  fray = vec2(noise(at * 0.55), noise(at * 0.55 + 40)) - 0.5
  place = (at + fray * 1.2) / lattice.spacing
  cell = place.map(floor)
  offset = place - cell - 0.5
  var voters = [nobody; 9], votes = [Vec3.zero(); 9]
  for k in 0..9 {
    step = vec2(F32(k % 3), F32(k / 3)) - 1
    voters[k] = holder_of(holders, cell + step)
    (across, down) = (say(offset.x - step.x), say(offset.y - step.y))
    votes[k] = vec3(across.x * down.x, across.y * down.x, across.x * down.y)
  }

  var winner = nobody, most = Vec3.zero(), next_most = Vec3.zero()
  for k in 0..9 {
    var total = Vec3.zero()
    for j in 0..9 {
      if voters[j] == voters[k] { total += votes[j] }
    }

    if total.x > most.x {
      (winner, most, next_most) = (voters[k], total, most)
    } else if voters[k] != winner and total.x > next_most.x {
      next_most = total
    }
  }

  // A vote's y and z are its slopes, which turn the winner's lead into a distance.
  lead = most - next_most
  slope = max(vec2(lead.y, lead.z).length(), 0.001)
  Region { holder: winner, depth: min(lead.x / slope * lattice.spacing, deepest) }
}

// This does without `Lattice.cell_of`, since no claim about floats is promised of a function that a
// shader calls, and the wolves' noses rely on that one.
fn holder_of(holders: [i32], cell: Vec2) -> i32 {
  column = cell.x.to_int_clamped(0, lattice.columns - 1)
  holders[cell.y.to_int_clamped(0, lattice.rows - 1) * lattice.columns + column]
}

// The say of a patch whose middle is this many patches away along one axis, and the slope of that.
// It's a quadratic B-spline.
fn say(distance: F32) -> Vec2 {
  if distance.abs() < 0.5 { return vec2(0.75 - distance * distance, -2 * distance) }

  left = 1.5 - distance.abs()
  vec2(left * left / 2, -left * shading.sign(distance))
}
