import shading { vec2 }
import ./helpers/kept { Kept, opening }
import ./helpers/landmarks { fell, fen, fen_home, trespass }

test "the dispute that answers a forgery says so, and the forgery gets no other entry" {
  set_time_limit(2m)
  var kept = opening()
  kept.click(fell, trespass)
  kept.run_to(0, 45)
  expect kept.lines_on_forgeries()
    == ["0:19, Fen got the better of Fell. Fen +126, Fell 0. Your forgery."]
}

test "each click that no pack answers gets one entry, thirty seconds later" {
  set_time_limit(2m)
  var kept = opening()
  clicks = each(1, 2)
  for _ in 0..clicks { kept.click(fen, fen_home) }
  for _ in 0..299 { kept.tick() }
  expect kept.lines_on_forgeries().is_empty()

  kept.tick()
  lines = List<Text>.filled(clicks, "0:30, No pack answered your forgery in Fen's scent.")
  expect kept.lines_on_forgeries() == lines

  kept.run_to(1, 5)
  expect kept.lines_on_forgeries() == lines
}

test "a drag is one forgery, whose thirty seconds run from its end, however it ends" {
  set_time_limit(2m)
  var kept = opening()
  (kept.hand.tool, kept.hand.chosen_scent) = (:forge, fen)
  kept.run_to(0, 2)
  kept.hand.press(fen_home)
  kept.run_to(0, 3)
  kept.hand.move(fen_home + vec2(0, 9))
  kept.run_to(0, 35)
  match each("lifted", "withdrawn", "another tool") {
    "lifted" => kept.hand.lift()
    "withdrawn" => kept.hand.withdraw()
    else => kept.hand.tool = :look
  }

  kept.run_to(1, 10)
  expect kept.chronicle.forgeries.marks.size == 3
  expect kept.chronicle.entries
      .filter(entry => entry.event == :unanswered)
      .map(entry => (entry.began, entry.time, entry.at))
    == [(2 * second, 65 * second, fen_home)]
}

test "a drag that's answered while it's held stays answered, long after that dispute" {
  set_time_limit(2m)
  var kept = opening()
  (kept.hand.tool, kept.hand.chosen_scent) = (:forge, fell)
  kept.hand.press(trespass)
  kept.run_to(0, 25)
  kept.hand.lift()
  kept.run_to(1, 0)
  expect kept.lines_on_forgeries().map(line => line[..4]) == ["0:19"]
}

test "only an answer to the very mark that was forged is the forger's doing" {
  var forgeries = Forgeries()
  forgeries.add(Mark { number: 7, pack: fell, at: fen_home, age: 0 }, 0)
  answer = March { rival: fell, mark: 7, at: fen_home, is_answer: true }
  expect forgeries.have_caused(answer)
  expect not forgeries.have_caused(March { ..answer, is_answer: false })
  expect not forgeries.have_caused(March { ..answer, mark: 8 })
}

// A new forest takes no offense for 45 seconds, and by then these marks are too old to give any.
test "a push for more room never says that it's a forgery's doing, even if it makes for one" {
  set_time_limit(5m)
  forest = Forest(1)
  var kept = Kept.of(forest)
  kept.run_to(0, 18)
  for pack in forest.packs { kept.click(forest.rival_at(pack.den), pack.den + vec2(6, 0)) }
  kept.run_to(2, 40)

  forged = kept.chronicle.forgeries.marks
  pushes =
    kept.chronicle.entries.filter(entry => entry.event != :unanswered and forged.has(entry.mark))
  expect pushes.size > 0 and pushes.all(entry => entry.event is :dispute(_, _, false))
  expect kept.chronicle.entries.count(entry => entry.event == :unanswered) == 40
}
