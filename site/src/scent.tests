import shading { vec2 }

test "a dry mark lasts exactly its lifetime, and is its own pack's to the end" {
  var scent = Scent()
  scent.lay(7, vec2(10, 20))
  for _ in 1..lifetime { scent.fade(_ => false) }
  expect scent.marks == [Mark { number: 0, pack: 7, at: vec2(10, 20), age: lifetime - 1 }]

  scent.fade(_ => false)
  expect scent.marks.is_empty()
}

test "marking over a stranger's mark leaves it as it was" {
  var scent = Scent()
  scent.lay(1, vec2(5, 5))
  scent.fade(_ => false)
  scent.lay(2, vec2(5, 5))
  expect scent.marks.map(mark => (mark.pack, mark.age)) == [(1, 1), (2, 0)]
}

test "twelve ticks of rain wash away the marks that it falls on, and no others" {
  var scent = Scent()
  scent.lay(1, vec2(5, 5))
  scent.lay(2, vec2(50, 5))
  for _ in 0..12 { scent.fade(at => at.x < 10) }
  expect scent.marks.map(mark => (mark.pack, mark.age)) == [(2, 12)]
}
