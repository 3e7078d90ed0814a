import shading { vec2 }
import ./tracks { Patch, lattice }

fn roaming_wolf(id: WolfId, at: Vec2, edit dice: Dice) -> Wolf {
  var wolf = Wolf(id, at, edit dice)
  wolf.begin(:roam, vec2(400, 100), 99 * second)
  wolf
}

test "packmates within call share a kill, and one that's far away gets nothing" (seed: u32) {
  var dice = Dice(seed), meat = Meat(), wolves = List<Wolf>()
  for id, x in [101, 90, 120, 160] { wolves.push(roaming_wolf(id, vec2(F32(x), 100), edit dice)) }

  var kill: Kill? = Kill { at: vec2(100, 100), portions: 17 }
  while kill is some(lying) {
    kill = feed(lying, edit wolves, edit meat)
    for edit wolf in wolves { wolf.walk(edit dice) }
  }

  expect wolves.map(wolf => meat.load(wolf.id)) == [5, 5, 5, 0]
  expect meat.scraps.map(left => (left.at, left.portions)) == [(vec2(100, 100), 2)]
}

test "a wolf runs down a deer, and the deer is gone from where it fell" {
  var dice = Dice(1), herd = Herd(edit dice), meat = Meat(), hunt = Hunt()
  var wolves = [roaming_wolf(0, vec2(100, 100), edit dice)]
  ground = List.filled(lattice.cell_count(), Patch {})

  // A lone wolf only holds one deer in three, and a try takes some eight seconds.
  for _ in 0..120 * second {
    herd.step(ground, [wolves[0].at], edit dice)
    hunt.step(edit wolves, edit herd, edit meat, edit dice)
    if hunt.kill is not none { break }
    wolves[0].think(vec2(100, 100), edit dice)
    wolves[0].walk(edit dice)
  }

  kill = hunt.kill else panic("it caught nothing")
  expect hunt.kills == 1 and land.is_within(kill.at, wolves[0].at, 2)
  expect not land.is_within(herd.deer[wolves[0].quarry].at, kill.at, 10)
}

test "a kill that every wolf has left is still divided, and all of it stays on the snow" {
  var dice = Dice(1), herd = Herd(edit dice), meat = Meat()
  var hunt = Hunt { kill: Kill { at: vec2(100, 100), portions: 17 }, kills: 1, caught: 17 }
  var wolves = [roaming_wolf(0, vec2(160, 100), edit dice)]
  for _ in 0..5 * second { hunt.step(edit wolves, edit herd, edit meat, edit dice) }
  expect hunt.kill is not none and meat.killed == 0

  hunt.step(edit wolves, edit herd, edit meat, edit dice)
  expect hunt.kill is none and meat.killed == 17 and meat.load(0) == 0
  expect meat.scraps.map(left => (left.at, left.portions)) == [(vec2(100, 100), 17)]
}
