import ./tracks { lattice }

// All the ground is trodden, but for a strip that runs from north to south between x = 30 and 45,
// and another every 60 paces after it.
fn striped_ground() -> List<Patch> {
  List.filled_by(lattice.cell_count(), cell => Patch {
    mud: if 10 <= cell % 20 < 15 { 0 } else { 1 },
  })
}

fn share_in_strips(herd: Herd) -> F64 {
  F64(herd.deer.count(deer => 30 <= shading.modulo(deer.at.x, 60) < 45)) / deer_count
}

test "deer find the strips where no wolf treads, and stay in the forest" {
  var dice = Dice(1), herd = Herd(edit dice)
  ground = striped_ground()
  expect share_in_strips(herd) < 0.3

  for _ in 0..25 * second { herd.step(ground, [], edit dice) }
  expect share_in_strips(herd) > 0.8
  expect herd.deer.all(deer => 0 <= deer.at.x <= 480 and 0 <= deer.at.y <= 300)
}

test "deer run from a wolf" {
  var dice = Dice(1), herd = Herd(edit dice)
  (ground, wolf) = (List.filled(lattice.cell_count(), Patch {}), vec2(200, 100))
  expect herd.deer.count(deer => land.is_within(deer.at, wolf, 4.5)) > 5

  for _ in 0..2 * second { herd.step(ground, [wolf], edit dice) }
  expect herd.deer.count(deer => land.is_within(deer.at, wolf, 4.5)) == 0
}
