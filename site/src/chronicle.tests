import shading { vec2 }
import ./entry { time_text }
import ./helpers/kept { line_of, opening }
import ./helpers/landmarks { fell, trespass }

test "the disputes that are under way at 0:00 are written ten seconds after they end" {
  set_time_limit(2m)
  var kept = opening()
  kept.run_to(0, 10)
  expect kept.chronicle.entries.is_empty()

  kept.run_to(0, 20)
  expect kept.chronicle.entries.map(line_of) == [
    "0:18, Spruce and Tarn drew. Spruce 0, Tarn −36.",
    "0:16, Reed got the better of Tarn. Reed +126, Tarn −45.",
    "0:15, Heath got the better of Drift. Heath +441, Drift −90.",
    "0:13, Hemlock got the better of Reed. Hemlock +306, Reed −207.",
    "0:11, Thorn got the better of Rowan. Thorn +189, Rowan −72.",
    "0:10, Crag and Alder drew. Crag +9, Alder 0.",
  ]

  kept.run_to(0, 23)
  expect kept.chronicle.entries.map(line_of)
    .has("0:22, Rowan came off worse against Thorn. Rowan −36, Thorn +63.")
}

test "a march that ends, and another that begins in the same tick, each get an entry" {
  set_time_limit(5m)
  var kept = opening()
  (ember, hemlock) = (10, 19)
  kept.run_to(3, 15)
  while kept.forest.packs[hemlock].disputes.march?.rival == fell { kept.tick() }
  turn = kept.chronicle.now
  expect time_text(turn) == "3:16" and kept.forest.packs[hemlock].disputes.march?.rival == ember

  kept.run_to(3, 45)
  [second_march, first_march, ..] =
    kept.chronicle.entries.filter(entry => entry.pack == hemlock) else panic("there aren't two")
  expect first_march.event is :dispute(11, _, _) and first_march.time == turn + 10 * second
  expect second_march.event is :dispute(10, _, _) and second_march.began == turn
}

// The figures are those of the program as it was before it had a chronicle.
test "the same seed, rain and forgeries give the same forest as they did without a chronicle" {
  set_time_limit(2m)
  var kept = opening()
  kept.click(fell, trespass)
  kept.run_to(0, 5)
  kept.forest.rain_on(vec2(200, 150))
  kept.hand.chosen_scent = 0
  kept.hand.press(vec2(100, 200))
  kept.hand.move(vec2(141, 200))
  kept.hand.lift()
  kept.run_to(1, 0)

  forest = kept.forest
  places = forest.packs.flat_map(pack => pack.wolves.map(wolf => wolf.at))
    + forest.herd.deer.map(deer => deer.at)
  expect forest.scent.marks.last()?.number == 5585 and forest.meat.killed == 2125
  expect forest.tracks.holdings().sum() == 11_453
  expect places.sum(at => (at.x * 7 + at.y * 13).to_int_clamped(0, 9999)) == 109_288_658
}
