import shading { vec2 }
import ./air { Air }
import ./scent { Mark }

const den = vec2(100, 100)
const stranger = vec2(140, 100)

// A wolf sets out for the very place where a stranger's fresh mark lies. Returns its distance from
// that mark at each tick, and at each mark of its own.
fn walk_east(companions: Size, seed: u32) -> (List<F32>, List<F32>) {
  strangers = Air.of([Mark { number: 0, pack: 1, at: stranger, age: 0 }])
  var dice = Dice(seed), wolf = Wolf(0, den, edit dice), path = List<F32>(), marked = List<F32>()
  wolf.heading = vec2(1, 0)
  wolf.begin(:roam, stranger, 99 * second)
  for _ in 0..16 * second {
    path.push((wolf.at - stranger).length())

    // The whole way smells of its own pack, so only the stranger gives it a reason to mark.
    var sniff = strangers.sniff(wolf.at, 0)
    sniff.smell.own = 100
    if wolf.heed(sniff, companions, den) { marked.push((wolf.at - stranger).length()) }

    wolf.walk(edit dice)
  }

  (path, marked)
}

test "a lone wolf marks the place where it smells a stranger, and goes no nearer" (seed: u32) {
  (path, marked) = walk_east(0, seed)
  expect marked.size == 1 and 12.4 < marked[0] < 13
  expect path.all(distance => distance >= marked[0])
}

test "a large party presses on right up to the mark, and marks as it goes" (seed: u32) {
  (path, marked) = walk_east(3, seed)
  expect path.any(distance => distance < 2) and marked.size >= 2
}

// With this seed, the wolf once missed its goal and circled it.
expect walk_east(3, 196863).0.any(distance => distance < 2)

test "a roaming wolf marks ground where its pack's scent has run out" {
  var dice = Dice(1), wolf = Wolf(0, den, edit dice)
  wolf.begin(:roam, stranger, 99 * second)
  for _ in 0..30 {
    expect not wolf.heed(Sniff { smell: Smell { own: 35 } }, 0, den)
  }

  expect wolf.heed(Sniff { smell: Smell { own: 34 } }, 0, den)
}
