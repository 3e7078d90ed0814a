import shading { vec2 }
import ./draw/shapes
import ./helpers/kept { Kept }

test "a click forges one mark, even if it's over before the next frame" {
  var forest = Forest(1), chronicle = Chronicle(forest), hand = Hand { tool: :forge }
  den = forest.packs[19].den
  hand.press(den)
  hand.lift()
  expect hand.touch(edit forest, edit chronicle)
  expect not hand.touch(edit forest, edit chronicle)
  expect forest.scent.marks.map(mark => (mark.pack, mark.at)) == [(forest.rival_at(den), den)]
}

test "a drag forges an even line in one pack's scent, and holding still adds nothing" {
  var forest = Forest(1), chronicle = Chronicle(forest), hand = Hand { tool: :forge }
  hand.press(vec2(100, 100))
  hand.move(vec2(202, 100))
  for _ in 0..5 { _ = hand.touch(edit forest, edit chronicle) }
  expect forest.scent.marks.map(mark => mark.at.x.round())
    == List.filled_by(26, k => 100 + F32(k) * 4)
  expect forest.scent.marks.all(mark => mark.pack == forest.rival_at(vec2(100, 100)))
}

test "a chosen scent is forged in place of the nearest rival's" {
  var forest = Forest(1)
  var chronicle = Chronicle(forest)
  var hand = Hand { tool: :forge, chosen_scent: 39 }
  hand.press(vec2(30, 30))
  _ = hand.touch(edit forest, edit chronicle)
  expect forest.scent.marks.map(mark => mark.pack) == [39]
}

test "it rains for as long as the pointer is held, and not while it only hovers" {
  var forest = Forest(1), chronicle = Chronicle(forest), hand = Hand { tool: :rain }
  hand.move(vec2(50, 50))
  expect not hand.touch(edit forest, edit chronicle)

  hand.press(vec2(90, 50))
  for _ in 0..30 {
    _ = hand.touch(edit forest, edit chronicle)
    forest.step()
  }

  expect forest.weather.showers.map(shower => shower.at) == [vec2(90, 50)]
}

test "two clicks before the next frame forge two marks, and no border between them" {
  var forest = Forest(1), chronicle = Chronicle(forest), hand = Hand { tool: :forge }
  for place in [vec2(100, 100), vec2(300, 100)] {
    hand.press(place)
    hand.lift()
  }

  _ = hand.touch(edit forest, edit chronicle)
  expect forest.scent.marks.size == 2
}

type Move = press(u8, u8) | slide(u8, u8) | lift | withdraw | take_up(Tool) | frame

// The pointer was held down, with this tool, from one place to another.
data Sweep { tool: Tool, from: Vec2, to: Vec2 }

fn Sweep.passes(self, place: Vec2, paces: F32) -> Bool {
  shapes.limb(place, @from, @to, paces, paces) <= 0
}

// Returns all the sweeps that these moves make, and those that began a stroke which was finished.
fn play(moves: [Move], edit forest: Forest) -> (List<Sweep>, List<Sweep>) {
  var hand = Hand { tool: :forge }, sweeps = List<Sweep>(), finished = List<Sweep>()
  var held: Vec2? = none, begun: Sweep? = none, chronicle = Chronicle(forest)
  for move in moves + [:lift, :frame] {
    was = held
    match move {
      :press(x, y) => {
        at = vec2(F32(x), F32(y))
        hand.press(at)
        (held, begun) = (at, Sweep { tool: hand.tool, from: at, to: at })
      }
      :slide(x, y) => {
        at = vec2(F32(x), F32(y))
        hand.move(at)
        if held is not none { held = at }
      }
      :lift => {
        hand.lift()
        if begun is some(start) { finished.push(start) }
        (held, begun) = (none, none)
      }
      :withdraw => {
        hand.withdraw()
        (held, begun) = (none, none)
      }
      :take_up(tool) => hand.tool = tool
      :frame => _ = hand.touch(edit forest, edit chronicle)
    }

    to = held else continue
    sweeps.push(Sweep {
      tool: hand.tool,
      from: if move is :slide(_, _) { was else to } else { to },
      to,
    })
  }

  (sweeps, finished)
}

test "whenever the frames come, a tool acts where it was pressed, and nowhere else" (
  moves: List<Move>,
) {
  set_time_limit(5m)
  var forest = Forest(1)
  (sweeps, finished) = play(moves, edit forest)
  for mark in forest.scent.marks {
    expect sweeps.any(sweep => sweep.tool == :forge and sweep.passes(mark.at, 4.01))
  }

  for shower in forest.weather.showers {
    expect sweeps.any(sweep => sweep.tool == :rain and sweep.to == shower.at)
  }

  for start in finished {
    expect start.tool != :forge or forest.scent.marks.any(mark => mark.at == start.from)
    expect start.tool != :rain or forest.weather.is_wet(start.from)
  }
}

test "a drag that goes far beyond the edge forges as far as the edge, and heaps no marks there" {
  var forest = Forest(1), chronicle = Chronicle(forest), hand = Hand { tool: :forge }
  hand.press(vec2(470, 100))
  hand.move(vec2(9000, 100))
  _ = hand.touch(edit forest, edit chronicle)
  expect forest.scent.marks.map(mark => mark.at.x) == [470, 474, 478]
}

// A drag runs east for some paces.
type Act =
  | drag(Tool, x: u8, y: u8, paces: u8)
  | press_enter(Tool, x: u8, y: u8)
  | choose_scent(PackId?)
  | take_back
  | start_over

// As on the page, a new forest waits for the next frame.
fn after_acts(acts: [Act], has_frames_between: Bool, fresh: Kept) -> Kept {
  var kept = copy fresh, is_starting_over = false
  for k, act in acts {
    match act {
      :drag(tool, x, y, paces) => {
        kept.drag_east(tool, x, y, paces)
        kept.hand.lift()
      }
      :press_enter(tool, x, y) => kept.press_enter(tool, vec2(F32(x), F32(y)))
      :choose_scent(pack) => kept.hand.chosen_scent = pack
      :take_back => kept.hand.take_back()
      :start_over => {
        kept.hand.start_over()
        is_starting_over = true
      }
    }

    if has_frames_between or k == acts.size - 1 {
      if replace(edit is_starting_over, false) { kept = Kept { ..fresh, hand: kept.hand } }
      kept.touch()
    }
  }

  kept
}

test "however long the next frame is in coming, the same acts give the same forest" (
  acts: List<Act>,
) {
  set_time_limit(10m)
  fresh = Kept.of(Forest(1))
  (late, prompt) = (after_acts(acts, false, fresh), after_acts(acts, true, fresh))
  expect late.forest.scent == prompt.forest.scent and late.forest.weather == prompt.forest.weather
  expect late.chronicle == prompt.chronicle
}

test "a drag that's held through starting over goes on from the pointer, and joins no other" {
  var forest = Forest(1), chronicle = Chronicle(forest), hand = Hand { tool: :forge }
  hand.press(vec2(100, 100))
  hand.lift()
  _ = hand.touch(edit forest, edit chronicle)
  hand.press(vec2(200, 100))
  hand.move(vec2(300, 100))
  hand.start_over()
  forest = Forest(2)
  chronicle = Chronicle(forest)
  _ = hand.touch(edit forest, edit chronicle)
  expect forest.scent.marks.map(mark => mark.at) == [vec2(300, 100)]
}
