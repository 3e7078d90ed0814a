import shading { vec2 }

const den = vec2(100, 100)

fn mark_of(pack: PackId, x: F32) -> Mark { Mark { number: 0, pack, at: vec2(x, 100), age: 0 } }

fn scattered(count: Size, edit dice: Dice) -> List<Wolf> {
  var wolves = List<Wolf>()
  for id in 0..count {
    wolves.push(Wolf(id, den + dice.direction() * 25, edit dice))
  }

  wolves
}

fn settled(edit dice: Dice) -> Disputes { Disputes { ..Disputes(edit dice), unsettled: 0 } }

fn run(edit disputes: Disputes, edit wolves: [Wolf], ticks: Int, edit dice: Dice) {
  for _ in 0..ticks {
    disputes.step(edit wolves, den, edit dice)
    for edit wolf in wolves { wolf.walk(edit dice) }
  }
}

test "a trespass gathers the pack at its den, and then sends it to the mark together" (seed: u32) {
  var dice = Dice(seed), disputes = settled(edit dice), wolves = scattered(5, edit dice)
  disputes.note(mark_of(7, 130), true, den)
  run(edit disputes, edit wolves, 6 * second, edit dice)
  expect wolves.all(wolf => land.is_within(wolf.at, den, 5))

  run(edit disputes, edit wolves, 8 * second, edit dice)
  expect wolves.all(wolf => land.is_within(wolf.at, vec2(136, 100), 5))
}

test "after a march, a pack lets that rival be for a while, but answers another" {
  var dice = Dice(1), disputes = settled(edit dice), wolves = scattered(5, edit dice)
  disputes.note(mark_of(7, 130), true, den)
  run(edit disputes, edit wolves, 18 * second, edit dice)
  disputes.note(mark_of(7, 130), true, den)
  expect disputes.march is none

  disputes.note(mark_of(8, 130), true, den)
  expect disputes.march?.rival == 8
}

test "a truce ends a minute after the march does" {
  var dice = Dice(1), disputes = settled(edit dice), wolves = scattered(5, edit dice)
  disputes.note(mark_of(7, 130), true, den)
  while disputes.march is not none { run(edit disputes, edit wolves, 1, edit dice) }
  run(edit disputes, edit wolves, 60 * second - 1, edit dice)
  disputes.note(mark_of(7, 130), true, den)
  expect disputes.march is none

  run(edit disputes, edit wolves, 1, edit dice)
  disputes.note(mark_of(7, 130), true, den)
  expect disputes.march?.rival == 7
}

test "only a crowded pack marches unprovoked, and it goes where it's most hemmed in" {
  for count in [6, 7] {
    var dice = Dice(1), disputes = settled(edit dice), wolves = scattered(count, edit dice)
    for mark in [mark_of(1, 140), mark_of(2, 75), mark_of(3, 135)] {
      disputes.note(mark, false, den)
    }

    run(edit disputes, edit wolves, disputes.restless_at, edit dice)
    expect disputes.march?.rival == (if count == 7 { 2 } else { none })
  }
}

test "a new pack takes no offense" {
  var dice = Dice(1), disputes = Disputes(edit dice)
  disputes.note(mark_of(7, 130), true, den)
  expect disputes.march is none
}
