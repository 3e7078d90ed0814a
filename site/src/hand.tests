import shading { vec2 }

test "a click forges one mark, even if it's over before the next frame" {
  var forest = Forest(1), hand = Hand { tool: :forge }
  den = forest.packs[19].den
  hand.press(den)
  hand.lift()
  expect hand.touch(edit forest)
  expect not hand.touch(edit forest)
  expect forest.scent.marks.map(mark => (mark.pack, mark.at)) == [(forest.rival_at(den), den)]
}

test "a drag forges an even line in one pack's scent, and holding still adds nothing" {
  var forest = Forest(1), hand = Hand { tool: :forge }
  hand.press(vec2(100, 100))
  hand.move(vec2(202, 100))
  for _ in 0..5 { _ = hand.touch(edit forest) }
  expect forest.scent.marks.map(mark => mark.at.x.round())
    == List.filled_by(26, k => 100 + F32(k) * 4)
  expect forest.scent.marks.all(mark => mark.pack == forest.rival_at(vec2(100, 100)))
}

test "a chosen scent is forged in place of the nearest rival's" {
  var forest = Forest(1), hand = Hand { tool: :forge, chosen_scent: 39 }
  hand.press(vec2(30, 30))
  _ = hand.touch(edit forest)
  expect forest.scent.marks.map(mark => mark.pack) == [39]
}

test "it rains for as long as the pointer is held, and not while it only hovers" {
  var forest = Forest(1), hand = Hand { tool: :rain }
  hand.move(vec2(50, 50))
  expect not hand.touch(edit forest)

  hand.press(vec2(90, 50))
  for _ in 0..30 {
    _ = hand.touch(edit forest)
    forest.step()
  }

  expect forest.weather.showers.map(shower => shower.at) == [vec2(90, 50)]
}

test "two clicks before the next frame forge two marks, and no border between them" {
  var forest = Forest(1), hand = Hand { tool: :forge }
  for place in [vec2(100, 100), vec2(300, 100)] {
    hand.press(place)
    hand.lift()
  }

  _ = hand.touch(edit forest)
  expect forest.scent.marks.size == 2
}
