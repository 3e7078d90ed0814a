import shading { vec2 }
import ./land { second }

const den = vec2(100, 100)

fn stock(edit meat: Meat, portions: Size) {
  meat.divide(den, portions, Set.of([-1]))
  meat.deliver(-1, 0)
}

test "a pack with plenty grows to twelve, and a starving one shrinks to three" (seed: u32) {
  var dice = Dice(seed), meat = Meat(), pack = Pack(0, den, edit dice)
  stock(edit meat, 250)
  for _ in 0..9 { pack.dine(edit meat, edit dice) }
  expect Set.of(pack.wolves.map(wolf => wolf.id)).size == 12

  for _ in 0..40 { pack.dine(edit meat, edit dice) }
  expect pack.wolves.size == 3
}

test "one missed meal costs no wolf, and a second costs one that carries no meat" {
  var dice = Dice(1), meat = Meat(), pack = Pack(0, den, edit dice)
  ids = pack.wolves.map(wolf => wolf.id)
  meat.divide(den, 5, Set.of([ids[0]]))
  pack.dine(edit meat, edit dice)
  expect pack.wolves.size == ids.size

  pack.dine(edit meat, edit dice)
  expect pack.wolves.map(wolf => wolf.id) == ids.filter(id => id != ids[1])
}

test "a den only moves once strangers can be smelled from it" {
  var dice = Dice(1), scent = Scent(), pack = Pack(0, den, edit dice)
  for _ in 0..3 { scent.lay(0, vec2(140, 100)) }
  pack.move_den_if_overrun(Air.of(scent.marks), scent.marks)
  expect pack.den == den

  scent.lay(1, vec2(95, 100))
  pack.move_den_if_overrun(Air.of(scent.marks), scent.marks)
  expect pack.den == vec2(120, 100)
}

test "a den stays if the middle of its pack's marks is within seven paces" {
  var dice = Dice(1), scent = Scent(), pack = Pack(0, den, edit dice)
  scent.lay(1, vec2(95, 100))
  scent.lay(0, vec2(114, 100))
  pack.move_den_if_overrun(Air.of(scent.marks), scent.marks)
  expect pack.den == den

  scent.lay(0, vec2(110, 100))
  pack.move_den_if_overrun(Air.of(scent.marks), scent.marks)
  expect pack.den == vec2(108, 100)
}

// Where pack 0's den is once it has thought of moving, if these are the only marks.
fn den_among(marks: [Mark], from: Vec2 = den) -> Vec2 {
  var dice = Dice(1), pack = Pack(0, from, edit dice)
  pack.move_den_if_overrun(Air.of(marks), marks)
  pack.den
}

// Fresh marks that lie due east or west of the den.
fn marks_at(x: F32, pack: PackId, count: Size = 1) -> List<Mark> {
  List.filled(count, Mark { number: 0, pack, at: vec2(x, 100), age: 0 })
}

test "a den moves toward its pack's marks nearby, by twenty paces at most" {
  stranger = marks_at(95, 1)
  expect den_among(stranger + marks_at(120, 0, count: 3) + marks_at(400, 0, count: 50))
    == vec2(115, 100)
  expect den_among(stranger + marks_at(140, 0, count: 3)) == vec2(120, 100)
}

test "a mark that's 45 paces from a den draws it, and one that's 46 doesn't" {
  expect den_among(marks_at(95, 1) + marks_at(145, 0)) == vec2(120, 100)
  expect den_among(marks_at(95, 1) + marks_at(146, 0)) == den
}

test "a den moves only to where strangers smell weaker, and stays on a tie" {
  own = marks_at(120, 0)
  expect den_among(own + marks_at(111, 1)) == den
  expect den_among(own + marks_at(105, 1)) == den
  expect den_among(own + marks_at(104, 1)) == vec2(110, 100)
}

// A den anywhere, with marks of three packs and all ages, of which more lie near it than far off.
fn scattered(edit dice: Dice) -> (Vec2, List<Mark>) {
  home = land.inside(vec2(dice.roll(), dice.roll()) * land.size, 7)
  var marks = List<Mark>()
  for number in 0..dice.pick(0, 24) {
    pack = max(dice.pick(0, 3) - 1, 0)
    furthest: F32 = if dice.chance(0.2) { 400 } else if pack == 0 { 70 } else { 25 }
    at = land.inside(home + dice.direction() * dice.between(0, furthest), 0)
    marks.push(Mark { number, pack, at, age: dice.pick(0, 699) })
  }

  (home, marks)
}

// The rule for a den's move, in the owner's words and with none of the forest's own sums.
fn modeled_den(home: Vec2, marks: [Mark]) -> Vec2 {
  places = [home]
    + marks.filter(mark => mark.pack == 0 and (mark.at - home).length() <= 45).map(mark => mark.at)
  var sum = vec2(0, 0)
  for place in places { sum += place }

  mean = (sum / F32(places.size)).max(vec2(7, 7)).min(vec2(473, 293))
  paces = (mean - home).length()
  site = if paces > 20 { home.mix(mean, 20 / paces) } else { mean }
  if paces > 7 and modeled_smell(site, marks) < modeled_smell(home, marks) { site } else { home }
}

fn modeled_smell(at: Vec2, marks: [Mark]) -> Int {
  marks.filter(mark => mark.pack != 0).sum(mark => {
    strength = 1 - F32(mark.age) / 700 - (mark.at - at).length_squared() / 169
    (strength * 100).to_int_clamped(0, 100)
  })
}

test "among any marks, a den goes where a plain model says, and no far mark has a say" (seed: u32) {
  var dice = Dice(seed), moves = 0
  for _ in 0..200 {
    (home, marks) = scattered(edit dice)
    to = den_among(marks, from: home)
    expect to == den_among(marks.filter(mark => (mark.at - home).length() < 45.001), from: home)
    expect (to - modeled_den(home, marks)).length() < 0.001
    if to != home { moves += 1 }
  }

  expect moves > 20
}

test "a wolf's companions are the packmates within nine paces, not counting itself" {
  var dice = Dice(1), scent = Scent(), pack = Pack(0, den, edit dice), wolves = List<Wolf>()
  for birth, x in [100, 108, 116, 126] {
    wolves.push(Wolf(birth * pack_count, vec2(F32(x), 100), edit dice))
  }

  pack = Pack { ..pack, wolves }
  pack.step(Air.of([]), edit scent, edit dice)
  expect pack.wolves.map(wolf => wolf.companions) == [1, 2, 1, 0]
}

test "a wolf carries its share home through a stranger's marks, and puts it in its own den" {
  var dice = Dice(1), scent = Scent(), meat = Meat(), herd = Herd(edit dice)
  var pack = Pack(5, den, edit dice)
  carrier = pack.wolves[0].id
  pack.wolves[0] = Wolf(carrier, vec2(150, 100), edit dice)
  meat.divide(vec2(150, 100), 9, Set.of([carrier]))
  air = Air.of(List.filled_by(9, k => Mark {
    number: k,
    pack: 1,
    at: vec2(125, 84 + F32(k) * 4),
    age: 0,
  }))

  // It has 43 paces to go, at 5.5 a second.
  for tick in 0..9 * second {
    if tick <= 7 * second { expect meat.load(carrier) == 9 }
    pack.provide(edit herd, edit meat, edit dice)
    pack.step(air, edit scent, edit dice)
  }

  expect meat.load(carrier) == 0 and meat.stored[5] == 9 and meat.stored.sum() == 9
}

test "a wolf smells the marks where it stands, and it takes three companions to dare one" {
  var dice = Dice(1), scent = Scent(), pack = Pack(0, den, edit dice), wolves = List<Wolf>()
  for birth, x in [100, 104, 108, 112] {
    wolves.push(Wolf(birth * pack_count, vec2(F32(x), 100), edit dice))
  }

  pack = Pack { ..pack, wolves }
  scent.lay(0, vec2(100, 100))
  scent.lay(1, vec2(110, 104))
  pack.step(Air.of(scent.marks), edit scent, edit dice)
  expect pack.wolves.map(wolf => (wolf.smell.own, wolf.smell.foreign, wolf.companions))
    == [(100, 31, 2), (90, 69, 3), (62, 88, 3), (14, 88, 2)]
  expect pack.wolves.map(wolf => wolf.verdict) == [:turn_back, :press_on, :press_on, :turn_back]
}

// A rival's border runs from north to south, 30 paces east of the den. Returns how far east each
// wolf of a pack of three is, tick by tick, if they all start at `east`.
fn paths_by_border(east: F32, seconds: Int, seed: u32) -> List<List<F32>> {
  var dice = Dice(seed), scent = Scent(), pack = Pack(0, den, edit dice), wolves = List<Wolf>()
  for birth in 0..3 {
    var wolf = Wolf(birth * pack_count, vec2(east, 80 + F32(birth) * 20), edit dice)
    wolf.begin(:roam, vec2(400, 100), 99 * second)
    wolves.push(wolf)
  }

  pack = Pack { ..pack, wolves }
  air = Air.of(List.filled_by(76, k => Mark {
    number: k,
    pack: 1,
    at: vec2(130, F32(k) * 4),
    age: 0,
  }))

  var paths = List.filled(3, List<F32>())
  for _ in 0..seconds * second {
    pack.step(air, edit scent, edit dice)
    for k, wolf in pack.wolves { paths[k].push(wolf.at.x) }
  }

  paths
}

test "three wolves keep coming to a border, and never get within eleven paces of its marks" (
  seed: u32,
) {
  for path in paths_by_border(100, 120, seed) {
    expect path.any(x => x > 117) and path.all(x => x < 119)
  }
}

// These marks never fade, and only one errand in twelve takes a wolf home, so it can be minutes.
test "a wolf that's just beyond a border backs away, but in the end goes home and stays there" (
  seed: u32,
) {
  set_time_limit(5m)
  for path in paths_by_border(140, 900, seed) {
    expect path[..second].all(x => x > 140)

    home = path.find_where(x => x < 117) else panic("it was stranded")
    expect path[home..].all(x => x < 119)
  }
}
