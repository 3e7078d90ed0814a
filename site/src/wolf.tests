import math
import shading { vec2 }
import ./air { Air }
import ./scent { Mark }

const den = vec2(100, 100)
const stranger = vec2(140, 100)

// A wolf sets out for the very place where a stranger's fresh mark lies. Returns its distance from
// that mark at each tick, and at each mark of its own.
fn walk_east(companions: Size, seed: u32) -> (List<F32>, List<F32>) {
  strangers = Air.of([Mark { number: 0, pack: 1, at: stranger, age: 0 }])
  var dice = Dice(seed), wolf = Wolf(0, den, edit dice), path = List<F32>(), marked = List<F32>()
  wolf.heading = vec2(1, 0)
  wolf.begin(:roam, stranger, 99 * second)
  for _ in 0..16 * second {
    path.push((wolf.at - stranger).length())

    // The whole way smells of its own pack, so only the stranger gives it a reason to mark.
    var sniff = strangers.sniff(wolf.at, 0)
    sniff.smell.own = 100
    if wolf.heed(sniff, companions, den) { marked.push((wolf.at - stranger).length()) }

    wolf.walk(edit dice)
  }

  (path, marked)
}

test "a lone wolf marks the place where it smells a stranger, and goes no nearer" (seed: u32) {
  (path, marked) = walk_east(0, seed)
  expect marked.size == 1 and 12.4 < marked[0] < 13
  expect path.all(distance => distance >= marked[0])
}

test "a large party presses on right up to the mark, and marks as it goes" (seed: u32) {
  (path, marked) = walk_east(3, seed)
  expect path.any(distance => distance < 2) and marked.size >= 2
}

// With this seed, the wolf once missed its goal and circled it.
expect walk_east(3, 196863).0.any(distance => distance < 2)

test "a roaming wolf marks ground where its pack's scent has run out" {
  var dice = Dice(1), wolf = Wolf(0, den, edit dice)
  wolf.begin(:roam, stranger, 99 * second)
  for _ in 0..30 {
    expect not wolf.heed(Sniff { smell: Smell { own: 35 } }, 0, den)
  }

  expect wolf.heed(Sniff { smell: Smell { own: 34 } }, 0, den)
}

fn bearing(part: u8) -> Vec2 { direction(F32(part) / 256 * math.tau) }

// A wolf with two companions smells a stranger while it's on each kind of outing. The den and the
// stranger lie in any two directions, and the wolf is heading in a third.
fn expect_retreat(seed: u32, to_den: u8, to_stranger: u8, heading: u8, paces_from_den: F32) {
  start = vec2(240, 150)
  home = start + bearing(to_den) * paces_from_den
  mark = Mark { number: 0, pack: 1, at: start + bearing(to_stranger) * 12, age: 0 }
  is_on_dens_side = bearing(to_den).dot(bearing(to_stranger)) > 0
  for errand in [Errand.roam, :chase, :feed, :march] {
    var dice = Dice(seed), wolf = Wolf(0, start, edit dice)
    wolf.heading = bearing(heading)
    wolf.begin(errand, mark.at, 99 * second)
    _ = wolf.heed(Air.of([mark]).sniff(start, 0), 2, home)
    for _ in 0..3 * second {
      if wolf.has_arrived() { break }

      was = wolf.at
      wolf.walk(edit dice)
      expect is_on_dens_side or (wolf.at - home).length() < paces_from_den
      expect (wolf.at - mark.at).length() > (was - mark.at).length()
    }

    expect wolf.has_arrived() and 6 < (wolf.at - start).length() < 8

    // It aims seven paces off, at most 37 degrees from its den, and stops within 0.8 of there.
    widest = start + vec2(0.8, 0.6).rotate(bearing(to_den)) * 7
    expect is_on_dens_side or (wolf.at - home).length() < (widest - home).length() + 0.81
  }
}

test "a retreat leads from the stranger, and homeward too unless the stranger is on the den's side" (
  seed: u32,
  to_den: u8,
  to_stranger: u8,
  heading: u8,
  half_paces: u8,
) {
  expect_retreat(seed, to_den, to_stranger, heading, 7 + F32(half_paces) / 2)
}

// Each of these swerves about as wide as a wolf can.
test "a wolf that veers round a stranger still gets further from it at each step" {
  expect_retreat(65535, 0, 25, 0, 12)
  expect_retreat(44, 0, 28, 0, 12)
  expect_retreat(513, 0, 193, 0, 18.5)
}

// A lone wolf that's roaming from `start` meets a stranger's mark. Returns its distance from that
// mark before it turns back, and after each step of its retreat.
fn retreat_from(mark: Vec2, start: Vec2, home: Vec2, seed: u32 = 1) -> List<F32> {
  strangers = Air.of([Mark { number: 0, pack: 1, at: mark, age: 0 }])
  var dice = Dice(seed)
  var wolf = Wolf(0, start, edit dice)
  var path: List<F32> = [(start - mark).length()]
  wolf.begin(:roam, mark, 99 * second)
  _ = wolf.heed(strangers.sniff(start, 0), 0, home)
  for _ in 0..3 * second {
    if wolf.has_arrived() { break }

    wolf.walk(edit dice)
    path.push((wolf.at - mark).length())
  }

  path
}

test "a wolf backs away from a mark that lies between it and its den" {
  path = retreat_from(den + vec2(22, 0), den + vec2(30, 0), den)
  expect path.min() == 8 and path.last() is some(paces) and paces > 14
}

test "a wolf by its den doesn't run past it, toward a stranger" {
  path = retreat_from(den + vec2(10, 0), den - vec2(2, 0), den)
  expect path.min() == 12 and path.last() is some(paces) and paces > 18
}

// The wolf is anywhere in the north-west corner, and its den anywhere from underfoot to 64 paces
// off.
test "wherever its den is, each step of a retreat leads away from the stranger's mark" (
  seed: u32,
  place: (u8, u8),
  to_den: (u8, u8),
  to_stranger: (u8, u8),
) {
  start = vec2(F32(place.0), F32(place.1)) / 5 + 1
  home = land.inside(start + bearing(to_den.0) * F32(to_den.1) / 4, 7)
  mark = start + bearing(to_stranger.0) * (1 + F32(to_stranger.1) / 22)
  path = retreat_from(mark, start, home, seed: seed)
  if land.inside(start, 9) == start {
    for k in 1..path.size { expect path[k] > path[k - 1] }
    expect path.last() is some(paces) and paces > path[0] + 3
  } else {
    // With its back to the forest's edge, it can only sidle along it.
    expect path.all(paces => paces > path[0] - 3)
  }
}
