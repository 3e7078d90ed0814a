import shading { vec2 }

const place = vec2(3, 4)

test "five wolves take three portions each of seventeen, and leave two" {
  var meat = Meat()
  meat.divide(place, 17, Set.of([1, 2, 3, 4, 5]))
  expect [1, 5, 6].map(wolf => meat.load(wolf)) == [3, 3, 0]
  expect meat.scraps == [Scraps { at: place, portions: 2 }]
}

test "a kill that divides evenly leaves nothing" {
  var meat = Meat()
  meat.divide(place, 12, Set.of([1, 2, 3]))
  expect meat.load(2) == 4 and meat.scraps.is_empty()
}

test "a kill that nobody stays for is all left, and ravens eat it a portion at a time" {
  var meat = Meat()
  meat.divide(place, 2, Set<WolfId>())
  for _ in 0..15 { meat.scavenge() }
  expect meat.scraps == [Scraps { at: place, portions: 1, seconds: 15 }]

  meat.scavenge()
  expect meat.scraps.is_empty() and meat.eaten_by_ravens == 2
}

test "a pack can only eat what has been carried home" {
  var meat = Meat()
  meat.divide(place, 10, Set.of([1, 2]))
  expect not meat.serve(8, 1)

  meat.deliver(1, 8)
  expect not meat.serve(8, 6)
  expect meat.serve(8, 5)
  expect (meat.load(1), meat.load(2), meat.stored[8], meat.eaten_by_wolves) == (0, 5, 0, 5)
}
