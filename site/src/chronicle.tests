import ./entry { area_text, time_text }
import ./land { second }
import ./roster

// A forest, and the chronicle that's being kept of it.
pub data Kept { forest: Forest, chronicle: Chronicle }

pub fn opening() -> Kept {
  forest = Forest.settled(1)
  Kept { chronicle: Chronicle(forest), forest }
}

pub fn Kept.tick(edit self) {
  @forest.step()
  @chronicle.record(@forest)
}

pub fn Kept.run_to(edit self, minutes: Int, seconds: Int) {
  while @chronicle.now < (minutes * 60 + seconds) * second { @tick() }
}

fn line_of(entry: Entry) -> Text {
  figures = match entry.event {
    :dispute(rival, change) => " {roster.name(entry.pack)} {area_text(change.pack)}, {roster.name(rival)} {area_text(change.rival)}."
  }

  "{time_text(entry.time)}, {entry.text()}.{figures}"
}

test "the disputes that are under way at 0:00 are written ten seconds after they end" {
  set_time_limit(2m)
  var kept = opening()
  kept.run_to(0, 10)
  expect kept.chronicle.entries.is_empty()

  kept.run_to(0, 20)
  expect kept.chronicle.entries.map(line_of) == [
    "0:18, Spruce and Tarn drew. Spruce 0, Tarn −36.",
    "0:16, Reed got the better of Tarn. Reed +126, Tarn −45.",
    "0:15, Heath got the better of Drift. Heath +441, Drift −90.",
    "0:13, Hemlock got the better of Reed. Hemlock +306, Reed −207.",
    "0:11, Thorn got the better of Rowan. Thorn +189, Rowan −72.",
    "0:10, Crag and Alder drew. Crag +9, Alder 0.",
  ]

  kept.run_to(0, 23)
  expect kept.chronicle.entries.map(line_of)
    .has("0:22, Rowan came off worse against Thorn. Rowan −36, Thorn +63.")
}

test "a march that ends, and another that begins in the same tick, each get an entry" {
  set_time_limit(5m)
  var kept = opening()
  (ember, fell, hemlock) = (10, 11, 19)
  kept.run_to(3, 15)
  while kept.forest.packs[hemlock].disputes.march?.rival == fell { kept.tick() }
  turn = kept.chronicle.now
  expect time_text(turn) == "3:16" and kept.forest.packs[hemlock].disputes.march?.rival == ember

  kept.run_to(3, 45)
  [second_march, first_march, ..] =
    kept.chronicle.entries.filter(entry => entry.pack == hemlock) else panic("there aren't two")
  expect first_march.event is :dispute(11, _) and first_march.time == turn + 10 * second
  expect second_march.event is :dispute(10, _) and second_march.began == turn
}
