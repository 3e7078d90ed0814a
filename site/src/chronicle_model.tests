// A slow model of the chronicle, written from the rules. It knows a dispute by its headline, and a
// forged mark by its scent and place.
import shading { Vec2, vec2 }
import ./helpers/kept { Kept, opening }
import ./dice { Dice }
import ./dispute { March }
import ./entry { Entry, Patches }
import ./forest { Forest }
import ./roster { PackId }

data Quarrel {
  pack: PackId,
  march: March,
  is_forged: Bool,
  began: Int,
  held: (Int, Int),
  ended: Int? = none,
}

data Drag { scent: PackId, places: List<Vec2>, first: Int, began: Int, ended: Int? = none }

// Nothing is ever dropped from a model, but a drag that's taken back.
data Model { quarrels: List<Quarrel> = [], drags: List<Drag> = [], entries: List<Entry> = [] }

fn held_round(at: Vec2, pack: PackId, forest: Forest) -> Int {
  var count = 0
  for cell in 0..16_000 {
    middle = vec2(F32(cell % 160), F32(cell / 160)) * 3 + 1.5
    if (middle - at).length() <= 20 and forest.tracks.holder_at(middle) == pack { count += 1 }
  }

  count
}

fn Drag.is_answered_by(self, march: March) -> Bool {
  march.is_answer and march.rival == @scent and @places.has(march.at)
}

fn Model.look_at(edit self, forest: Forest, now: Int) {
  for edit quarrel in @quarrels {
    if quarrel.ended is not none { continue }
    march = forest.packs[quarrel.pack].disputes.march
    if march is none or (quarrel.march.stage, march?.stage) == (:marching, :gathering) {
      quarrel.ended = now
    } else if march is some(later) {
      quarrel.march.stage = later.stage
    }
  }

  for pack in forest.packs {
    march = pack.disputes.march else continue
    if @quarrels.any(quarrel => quarrel.pack == pack.id and quarrel.ended is none) { continue }
    held = (held_round(march.at, pack.id, forest), held_round(march.at, march.rival, forest))
    is_forged = @drags.any(drag => drag.is_answered_by(march))
    @quarrels.push(Quarrel { pack: pack.id, march, is_forged, began: now, held })
  }

  for quarrel in @quarrels {
    if quarrel.ended != now - 100 { continue }
    (pack, march) = (quarrel.pack, quarrel.march)
    change = Patches {
      pack: held_round(march.at, pack, forest) - quarrel.held.0,
      rival: held_round(march.at, march.rival, forest) - quarrel.held.1,
    }

    event = entry.Event.dispute(march.rival, change, quarrel.is_forged)
    @entries.push(Entry {
      time: now,
      began: quarrel.began,
      pack,
      mark: march.mark,
      at: march.at,
      event,
    })
  }

  for drag in @drags {
    if drag.ended != now - 300 or @quarrels.any(quarrel => drag.is_answered_by(quarrel.march)) {
      continue
    }

    (began, pack, at) = (drag.began, drag.scent, drag.places[0])
    @entries.push(Entry { time: now, began, pack, mark: drag.first, at, event: :unanswered })
  }
}

// Presses, drags or lifts the forger's hand, or does nothing, and tells the model what that laid.
fn meddle(edit kept: Kept, edit model: Model, edit dice: Dice) {
  (now, marks_before) = (kept.chronicle.now, kept.forest.scent.marks.size)
  if not kept.hand.is_pressed {
    if dice.chance(0.3) { return }
    scent = dice.pick(0, 39)
    (kept.hand.tool, kept.hand.chosen_scent) = (:forge, scent)
    kept.hand.press(vec2(dice.between(0, 480), dice.between(0, 300)))
    model.drags.push(Drag { scent, places: [], first: -1, began: now })
  } else if kept.hand.at is some(at) {
    kept.hand.move(at + dice.direction() * 5)
  }

  if dice.chance(0.6) { kept.hand.lift() }
  kept.touch()
  edit drag = model.drags[model.drags.size - 1]
  for mark in kept.forest.scent.marks[marks_before..] {
    if drag.places.is_empty() { drag.first = mark.number }
    drag.places.push(mark.at)
  }

  if not kept.hand.is_pressed { drag.ended = now }
}

// Presses U, which takes back the newest drag if it has been let go, and time hasn't run on it.
fn regret(edit kept: Kept, edit model: Model) {
  (now, marks) = (kept.chronicle.now, copy kept.forest.scent.marks)
  var taken = 0
  if model.drags.last() is some(drag) and drag.began == now and drag.ended == now {
    taken = drag.places.size
    _ = model.drags.pop()
  }

  kept.hand.take_back()
  kept.touch()
  expect kept.forest.scent.marks == marks[..marks.size - taken]
}

test "under a busy forger, the chronicle has the newest 300 of a slow model's entries" {
  set_time_limit(10m)
  has_regrets = each(false, true)
  var kept = opening(), model = Model {}, dice = Dice(3)
  model.look_at(kept.forest, 0)
  for now in 1..=1500 {
    if now < (if has_regrets { 1050 } else { 900 }) { meddle(edit kept, edit model, edit dice) }
    if has_regrets and dice.chance(0.2) { regret(edit kept, edit model) }
    kept.tick()
    model.look_at(kept.forest, now)
    wanted = model.entries.sorted_by(entry => (-entry.time, entry.pack))
    expect kept.chronicle.entries == wanted[..min(wanted.size, 300)]
  }

  // The run has had each kind of entry, and ties.
  entries = model.entries
  expect entries.size > 400 and Set.of(entries.map(entry => entry.time)).size < entries.size - 20
  expect entries.count(entry => entry.event == :unanswered) > 20
  expect entries.count(entry => entry.event is :dispute(_, _, true)) > 20
  expect entries.count(entry => entry.event is :dispute(_, _, false)) > 20
}
