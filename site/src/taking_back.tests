// Taking back a forgery, without the page.
import shading { vec2 }
import ./forest { Forest }
import ./hand { Tool }
import ./helpers/kept { Kept, opening }
import ./helpers/landmarks { fell, fen, fen_home, trespass }

fn are_alike(a: Kept, b: Kept) -> Bool { a.forest == b.forest and a.chronicle == b.chronicle }

test "a forgery that's taken back leaves the forest and its chronicle as if they were untouched" {
  set_time_limit(5m)
  var kept = opening()
  kept.run_to(0, each(0, 10))
  var untouched = copy kept
  kept.click(fell, trespass)
  expect kept.chronicle.has_revocable_forgery() and not are_alike(kept, untouched)

  // The second time there's nothing to take, though the wolves' last marks are just as fresh.
  for _ in 0..2 {
    kept.take_back()
    expect not kept.chronicle.has_revocable_forgery() and are_alike(kept, untouched)
  }

  kept.run_to(0, 45)
  untouched.run_to(0, 45)
  expect are_alike(kept, untouched) and kept.lines_on_forgeries().is_empty()
}

test "once a tick has run on a forgery it stays, and only those made since can be taken back" {
  set_time_limit(2m)
  var kept = opening()
  kept.click(fen, fen_home)
  kept.tick()
  before = copy kept
  expect not kept.chronicle.has_revocable_forgery()

  kept.click(fell, trespass)
  for _ in 0..2 { kept.take_back() }
  expect are_alike(kept, before)

  kept.run_to(0, 45)
  expect kept.lines_on_forgeries() == ["0:30, No pack answered your forgery in Fen's scent."]
}

test "a drag that a tick has run on stays whole, even the part that was drawn after it" {
  set_time_limit(2m)
  var kept = opening()
  kept.hand.tool = :forge
  kept.hand.press(fen_home)
  kept.tick()
  kept.hand.move(fen_home + vec2(0, 9))
  kept.hand.lift()
  kept.touch()
  before = copy kept
  kept.take_back()
  expect kept.chronicle.forgeries.marks.size == 3 and are_alike(kept, before)
}

test "only the newest forgery goes, and the one before it is answered as usual" {
  set_time_limit(2m)
  var kept = opening()
  kept.click(fell, trespass)
  kept.click(fen, fen_home)
  kept.hand.tool = :look
  kept.take_back()
  kept.run_to(0, 45)
  expect kept.lines_on_forgeries()
    == ["0:19, Fen got the better of Fell. Fen +126, Fell 0. Your forgery."]
}

test "a drag isn't taken back while it's held, and then all of it is" {
  set_time_limit(2m)
  var kept = opening()
  kept.click(fen, fen_home)
  before = copy kept
  kept.hand.chosen_scent = fell
  kept.hand.press(vec2(260, 100))
  kept.hand.move(vec2(286, 100))
  kept.take_back()
  kept.hand.lift()
  kept.touch()
  expect kept.forest.scent.marks.size == before.forest.scent.marks.size + 7

  kept.take_back()
  expect are_alike(kept, before)

  kept.run_to(0, 45)
  expect kept.lines_on_forgeries() == ["0:30, No pack answered your forgery in Fen's scent."]
}

test "three forgeries go newest first, and the shower between them stays" {
  set_time_limit(5m)
  var kept = opening(), rained_on = copy kept
  (true_marks, places) = (kept.forest.scent.marks.size, [trespass, vec2(100, 200), vec2(240, 150)])
  kept.click(fell, trespass)
  for (tool, at) in [(Tool.rain, places[1]), (Tool.forge, places[1]), (Tool.forge, places[2])] {
    kept.press_enter(tool, at)
  }

  for left in [2, 1, 0, 0] {
    kept.take_back()
    expect kept.forest.scent.marks[true_marks..].map(mark => mark.at) == places[..left]
  }

  rained_on.forest.rain_on(places[1])
  kept.run_to(1, 0)
  rained_on.run_to(1, 0)
  expect are_alike(kept, rained_on)
}

test "a second finger drops the stroke that the first began, but not a taking back" {
  set_time_limit(2m)
  var kept = opening()
  untouched = copy kept
  kept.click(fell, trespass)
  kept.hand.tool = :rain
  kept.hand.press(fen_home, hesitates: true)
  kept.take_back()
  kept.hand.withdraw()
  kept.touch()
  expect are_alike(kept, untouched)
}

// A drag runs east for some paces, and U may be pressed before it's let go.
type Move = drag(x: u8, y: u8, paces: u8, presses_u: Bool) | rain(u8, u8) | press_u | frame | tick

fn make(move: Move, edit kept: Kept) {
  match move {
    :drag(x, y, paces, presses_u) => {
      kept.drag_east(:forge, x, y, paces)
      if presses_u { kept.hand.take_back() }
      kept.hand.lift()
    }
    :rain(x, y) => {
      kept.hand.tool = :rain
      kept.hand.press(vec2(F32(x), F32(y)))
      kept.hand.lift()
    }
    :press_u => kept.hand.take_back()
    :frame => kept.touch()
    :tick => kept.tick()
  }
}

// The moves of a viewer who never forged what this one takes back, and never pressed U.
fn without_regrets(moves: [Move]) -> List<Move> {
  var plain = List<Move>()
  for move in moves {
    match move {
      :drag(x, y, paces, _) => plain.push(:drag(x, y, paces, false))
      :press_u => {
        last = plain.find_last_where(it => it is :drag(_, _, _, _) | :tick) else continue
        if plain[last] != :tick { _ = plain.remove(last) }
      }
      else => plain.push(move)
    }
  }

  plain
}

test "whenever the frames and ticks come, what's taken back might never have been forged" (
  moves: List<Move>,
) {
  set_time_limit(10m)
  var kept = Kept.of(Forest(1)), plain = copy kept
  for move in moves + [:frame] { make(move, edit kept) }
  for move in without_regrets(moves) + [:frame] { make(move, edit plain) }
  expect are_alike(kept, plain)
}

test "a thousand false borders across the whole forest can all be taken back" {
  set_time_limit(5m)
  var kept = opening()
  untouched = copy kept
  kept.hand.tool = :forge
  for k in 0..1000 {
    kept.hand.press(vec2(0, F32(k) * 0.3))
    kept.hand.move(vec2(480, F32(k) * 0.3))
    kept.hand.lift()
  }

  kept.touch()
  expect kept.chronicle.forgeries.marks.size >= 120_000

  for _ in 0..1000 { kept.take_back() }
  expect are_alike(kept, untouched)
}
