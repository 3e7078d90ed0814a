// Taking back a forgery, without the page.
import shading { Vec2, vec2 }
import ./chronicle { Kept, line_of, opening }
import ./hand

const fell = 11
const fen = 12

// Fen answers a mark of Fell's here at once.
const trespass = vec2(280, 95)

// No pack minds a mark of Fen's here.
const fen_home = vec2(269, 90)

fn take_back(edit kept: Kept) { hand.take_back(edit kept.forest, edit kept.chronicle) }

fn are_alike(a: Kept, b: Kept) -> Bool { a.forest == b.forest and a.chronicle == b.chronicle }

fn lines_on_forgeries(kept: Kept) -> List<Text> {
  kept.chronicle.entries.filter(entry => entry.is_about(:forgeries)).map(line_of)
}

test "a forgery that's taken back leaves the forest and its chronicle as if they were untouched" {
  set_time_limit(5m)
  var kept = opening()
  kept.run_to(0, each(0, 10))
  var untouched = copy kept
  kept.click(fell, trespass)
  expect kept.chronicle.can_take_back() and not are_alike(kept, untouched)

  // The second time there's nothing to take, though the wolves' last marks are just as fresh.
  for _ in 0..2 {
    take_back(edit kept)
    expect not kept.chronicle.can_take_back() and are_alike(kept, untouched)
  }

  kept.run_to(0, 45)
  untouched.run_to(0, 45)
  expect are_alike(kept, untouched) and lines_on_forgeries(kept).is_empty()
}

test "once a tick has run on a forgery it stays, and only those made since can be taken back" {
  set_time_limit(2m)
  var kept = opening()
  kept.click(fen, fen_home)
  kept.tick()
  before = copy kept
  expect not kept.chronicle.can_take_back()

  kept.click(fell, trespass)
  for _ in 0..2 { take_back(edit kept) }
  expect are_alike(kept, before)

  kept.run_to(0, 45)
  expect lines_on_forgeries(kept) == ["0:30, No pack answered your forgery in Fen's scent."]
}

test "a drag that a tick has run on stays whole, even the part that was drawn after it" {
  set_time_limit(2m)
  var kept = opening()
  kept.hand.tool = :forge
  kept.hand.press(fen_home)
  kept.tick()
  kept.hand.move(fen_home + vec2(0, 9))
  kept.hand.lift()
  kept.touch()
  before = copy kept
  take_back(edit kept)
  expect kept.chronicle.forgeries.marks.size == 3 and are_alike(kept, before)
}
