import shading { vec2 }

fn mark(pack: PackId, x: F32, y: F32, age: Size = 0) -> Mark {
  Mark { number: 0, pack, at: vec2(x, y), age }
}

test "a wolf tells its own pack's marks from all others, and knows the strongest stranger" {
  air = Air.of([mark(1, 50, 50), mark(2, 56.5, 50), mark(3, 50, 50, age: 350)])
  sniff = air.sniff(vec2(50, 50), 1)
  expect sniff.smell == Smell { own: 100, foreign: 75 + 50 }
  expect sniff.stranger?.pack == 2
}

test "an old mark doesn't carry as far as a fresh one" {
  expect Air.of([mark(2, 62, 50)]).sniff(vec2(50, 50), 1).smell.foreign > 0
  expect Air.of([mark(2, 62, 50, age: 350)]).sniff(vec2(50, 50), 1) == Sniff {}
  expect Air.of([mark(2, 63.5, 50)]).sniff(vec2(50, 50), 1) == Sniff {}
}

// The places crowd round the south-east corner, and some are beyond it.
fn near_corner(x: u8, y: u8) -> Vec2 { vec2(440 + F32(x) / 5, 260 + F32(y) / 5) }

test "a sniff misses no mark" (laid: List<(u8, u8, Bool)>, x: u8, y: u8) {
  marks = laid.map(((east, south, is_own)) => Mark {
    number: 0,
    pack: if is_own { 0 } else { 1 },
    at: near_corner(east, south),
    age: 0,
  })

  at = near_corner(x, y)
  smell = Air.of(marks).sniff(at, 0).smell
  expect smell.own == marks.filter(it => it.pack == 0).sum(it => whiff(it, at))
  expect smell.foreign == marks.filter(it => it.pack != 0).sum(it => whiff(it, at))
}

test "a trespass is a recent mark that was laid within an earlier one's scent" {
  ours = Mark { ..mark(1, 50, 50), number: 5 }
  air = Air.of([ours])
  expect air.is_trespass(Mark { ..mark(2, 55, 50), number: 6 }, 1)
  expect not air.is_trespass(Mark { ..mark(2, 55, 50), number: 4 }, 1)
  expect not air.is_trespass(Mark { ..mark(2, 62.5, 50), number: 6 }, 1)
  expect not air.is_trespass(Mark { ..mark(2, 55, 50, age: 300), number: 6 }, 1)
}
