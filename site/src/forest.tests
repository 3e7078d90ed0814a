import ./meat { Scraps }
import ./wolf { Wolf }

fn run_for(edit forest: Forest, seconds: Int) {
  for _ in 0..seconds * second { forest.step() }
}

test "within a minute every pack has a border, and its wolves keep to their own side" {
  var forest = Forest(1)
  run_for(edit forest, 60)
  for pack in forest.packs {
    expect forest.scent.marks.count(mark => mark.pack == pack.id) > 15
  }

  wolves = forest.packs.flat_map(pack => pack.wolves)
  expect wolves.count(wolf => wolf.smell.foreign > 100) * 20 < wolves.size
}

// Runs the forest of seed 1 for three minutes. At each tick it shows `watch` every wolf as it was
// and as it is.
fn watch_wolves(watch: fn(Wolf, Wolf)) {
  var forest = Forest.settled(1)
  for _ in 0..180 * second {
    before = copy forest.packs
    forest.step()
    for pack in before {
      for was in pack.wolves {
        wolf = forest.packs[pack.id].wolves.first_where(it => it.id == was.id) else continue
        watch(was, wolf)
      }
    }
  }
}

// Where a wolf turned back, with the mark that turned it and where its den was then.
data Turn { at: Vec2, mark: Vec2, den: Vec2 }

test "at the forest's own borders, a retreat leads from the mark, and homeward if it can" {
  set_time_limit(10m)
  var forest = Forest.settled(1), turns = Map<WolfId, Turn>(), steps = 0
  for _ in 0..180 * second {
    before = copy forest.packs
    forest.step()
    air = Air.of(forest.scent.marks.filter(mark => mark.age > 0))
    for pack in before {
      for was in pack.wolves {
        wolf = forest.packs[pack.id].wolves.first_where(it => it.id == was.id) else continue
        if wolf.errand != :retreat { continue }

        // One retreat may follow straight on from another that has reached its end.
        if was.errand != :retreat or was.has_arrived() {
          mark = air.sniff(was.at, pack.id).stranger else panic("it turned back from nothing")
          turns[wolf.id] = Turn { at: was.at, mark: mark.at, den: pack.den }
        }

        turn = turns.get(wolf.id) else continue
        (to_mark, to_den) = (turn.mark - turn.at, turn.den - turn.at)
        is_inland = land.inside(turn.at, 9) == turn.at
        if is_inland { expect (turn.mark - wolf.at).length() > to_mark.length() }
        if to_den.length() >= 7 and to_den.dot(to_mark) <= 0 {
          expect (turn.den - wolf.at).length() < to_den.length()
          steps += 1
        }
      }
    }
  }

  expect steps > 30_000
}

// A meeting runs from a wolf's first whiff of a stranger until it no longer turns back.
test "in 97 of 100 meetings with a stranger's scent, a lone wolf gets no deeper than its first whiff" {
  set_time_limit(10m)
  var first_whiffs = Map<WolfId, Int>(), meetings = 0, deeper = 0
  watch_wolves((was, wolf) => {
    is_lone_and_outbound = wolf.companions == 0 and was.errand.is_outbound
    if wolf.verdict != :turn_back {
      _ = first_whiffs.swap_remove(wolf.id)
    } else if was.verdict == :at_ease and is_lone_and_outbound {
      first_whiffs[wolf.id] = wolf.smell.foreign
      meetings += 1
    } else if first_whiffs.get(wolf.id) is some(first) and wolf.smell.foreign > first {
      _ = first_whiffs.swap_remove(wolf.id)
      deeper += 1
    }
  })

  expect meetings > 2000 and deeper * 100 <= meetings * 3
}

test "deer crowd into the strips between the territories" {
  var forest = Forest.settled(2)
  run_for(edit forest, 20)
  unheld = 1.0 - F64(forest.tracks.holdings().sum()) / F64(forest.tracks.patches.size)
  between = F64(forest.herd.deer.count(deer => forest.tracks.holder_at(deer.at) is none)) / 30_000.0
  expect 0.1 < unheld < 0.35 and between > unheld * 2.5
}

test "packs kill deer, and carry the meat home" {
  var forest = Forest.settled(3)
  run_for(edit forest, 30)
  expect forest.meat.stored.count(portions => portions > 0) > 25
  expect forest.meat.eaten_by_ravens > 0
}

test "in ten seconds each pack eats one portion a wolf, and the ravens one of a heap" {
  var forest = Forest(1)

  // Each den gets one meal and a little over. A pack that brings a kill home in time may also raise
  // a pup, for eight portions.
  for pack in forest.packs {
    carrier = pack.wolves[0].id
    forest.meat.divide(pack.den, pack.wolves.size + 2, Set.of([carrier]))
    forest.meat.deliver(carrier, pack.id)
  }

  heap = vec2(-50, -50)
  forest.meat.divide(heap, 9, Set<WolfId>())
  wolves = forest.packs.sum(pack => pack.wolves.size)
  run_for(edit forest, 10)
  pups = forest.packs.sum(pack => pack.wolves.size) - wolves
  expect forest.meat.eaten_by_wolves == wolves + 8 * pups
  expect forest.meat.scraps.first() == Scraps { at: heap, portions: 8, seconds: 10 }
}

test "a shower washes away the scent and the mud under it, and leaves the rest" {
  var forest = Forest.settled(1)
  at = forest.packs[19].den
  first_new = forest.scent.marks.last()?.number else panic("no marks")
  forest.rain_on(at)
  run_for(edit forest, 2)

  earlier = forest.scent.marks.filter(mark => mark.number <= first_new)
  expect earlier.count(mark => land.is_within(mark.at, at, 17)) == 0
  expect earlier.count(mark => land.is_within(mark.at, at, 25)) > 5
  expect forest.weather.showers.is_empty()
  expect [0, 1, 2, 3, 4, 5].any(
    k => forest.tracks.holder_at(at + shading.direction(F32(k)) * 9) is none
  )
}

test "600 showers that are called down together wash away every mark within 17 paces of one" {
  set_time_limit(5m)
  var forest = Forest.settled(1)
  places = List.filled_by(600, k => vec2(90 + F32(k % 60) * 5, 110 + F32(k / 60) * 11))
  under = forest.scent.marks.filter(mark => places.any(at => (at - mark.at).length() <= 17))
  doomed = Set.of(under.map(mark => mark.number))
  for place in places { forest.rain_on(place) }
  run_for(edit forest, 2)
  expect doomed.size > 500 and not forest.scent.marks.any(mark => doomed.has(mark.number))
}

test "a shower falls for two seconds, and then a mark that's forged there lasts for seventy" {
  var forest = Forest(1)
  at = vec2(240, 150)
  forest.rain_on(at)
  for _ in 0..19 { forest.move_wolves() }
  expect forest.weather.is_wet(at)

  forest.move_wolves()
  forest.forge(39, at)
  forged = forest.scent.marks.last() else panic("no marks")
  for _ in 0..699 { forest.move_wolves() }
  expect forest.scent.marks.first_where(mark => mark.number == forged.number)
    == Mark { number: forged.number, pack: 39, at, age: 699 }

  forest.move_wolves()
  expect forest.scent.marks.all(mark => mark.number != forged.number)
}

// Whether a pack marches on a rival's mark within twenty seconds.
fn answers(edit forest: Forest, pack: PackId, rival: PackId) -> Bool {
  for _ in 0..20 * second {
    forest.move_wolves()
    if forest.packs[pack].disputes.march is some(march) and march.rival == rival { return true }
  }

  false
}

test "a mark that's forged in a pack's land starts a dispute, where there would have been none" {
  set_time_limit(2m)
  start = Forest.settled(1)
  var tried = 0, provoked = 0, unprovoked = 0
  for pack in start.packs {
    at = pack.den + vec2(10, 5)
    if start.tracks.holder_at(at) != pack.id or pack.disputes.march is not none { continue }

    rival = start.rival_at(at)
    expect rival != pack.id
    var forged = copy start, untouched = copy start
    forged.forge(rival, at)
    tried += 1
    if answers(edit forged, pack.id, rival) { provoked += 1 }
    if answers(edit untouched, pack.id, rival) { unprovoked += 1 }
  }

  expect tried > 25 and provoked * 10 >= tried * 8 and unprovoked * 10 <= tried
}

test "one mark that's forged eleven paces away moves about one den in four, within ten seconds" {
  set_time_limit(2m)
  start = Forest.settled(1)
  var untouched = copy start, moved = 0
  for _ in 0..10 * second { untouched.move_wolves() }

  // One den was about to move anyway.
  staying = start.packs.filter(pack => untouched.packs[pack.id].den == pack.den)
  expect staying.size == 39
  for pack in staying {
    var forged = copy start
    at = pack.den + vec2(11, 0)
    forged.forge(start.rival_at(at), at)
    for _ in 0..10 * second { forged.move_wolves() }
    if forged.packs[pack.id].den != pack.den { moved += 1 }
  }

  expect 7 <= moved <= 13
}

test "a false border far to the east doesn't draw Hazel's den from home" {
  set_time_limit(5m)
  var forest = Forest.settled(1)
  (hazel, heath) = (17, 18)
  home = forest.packs[hazel].den
  expect land.is_within(home, vec2(71, 150), 1)

  for k in 0..71 { forest.forge(hazel, vec2(400, 10 + F32(k) * 4)) }
  forest.forge(heath, home + vec2(3, 0))
  for _ in 0..90 * second {
    forest.step()
    expect (forest.packs[hazel].den - home).length() <= 45
  }
}

// Checks what no one module can see for itself.
fn expect_order(forest: Forest) {
  wolves = forest.packs.flat_map(pack => pack.wolves)
  ids = Set.of(wolves.map(wolf => wolf.id))
  expect ids.size == wolves.size
  expect forest.meat.carried.all((id, load) => load == 0 or ids.has(id))
  expect wolves.all(wolf => land.inside(wolf.at, 0) == wolf.at)
}

test "minutes later, every pack still has land, the borders have moved and the deer still trace them" {
  set_time_limit(10m)
  var forest = Forest.settled(4), marches = 0
  before = copy forest.tracks.patches
  for _ in 0..240 {
    run_for(edit forest, 1)
    expect_order(forest)
    marches += forest.packs.count(pack => pack.disputes.march is not none)
  }

  expect forest.tracks.holdings().all(patches => patches > 40)
  expect forest.herd.deer.count(deer => forest.tracks.holder_at(deer.at) is none) > 22_500
  expect 240 < marches < 240 * 8

  var changed_hands = 0
  for cell, patch in forest.tracks.patches {
    if patch.mud > 0.5 and before[cell].mud > 0.5 and patch.pack != before[cell].pack {
      changed_hands += 1
    }
  }

  expect changed_hands > 100
}

test "the packs recover from forgeries everywhere, and then from rain everywhere" {
  set_time_limit(10m)
  var forest = Forest.settled(5)

  // These places reach beyond the forest's edge, as a drag can.
  places = List.filled_by(35 * 23, k => vec2(F32(k % 35), F32(k / 35)) * 15 - 15)
  for k, place in places { forest.forge(k % pack_count, place) }
  run_for(edit forest, 25)
  expect_order(forest)

  for place in places { forest.rain_on(place) }
  run_for(edit forest, 2)
  expect forest.tracks.holdings().sum() < 1000

  run_for(edit forest, 80)
  expect_order(forest)
  expect forest.tracks.holdings().all(patches => patches > 20)
  expect forest.tracks.holdings().sum() > 7000
}
