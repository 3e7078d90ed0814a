// A pack: its den and its wolves.
import shading { Vec2 }
import ./air { Air, far_marks_are_not_smelled, is_smell_of, marks_near, strangers_at }
import ./dice { Dice }
import ./dispute { Disputes, may_follow }
import ./herd { Herd }
import ./hunt { Hunt, have_own_numbers }
import ./land
import ./meat { Meat, WolfId }
import ./nerve
import ./roster { PackId, pack_count }
import ./scent { Mark, Scent }
import ./wolf { Wolf, has_same_judgment, have_only_new_plans }

pub const fewest_wolves = 3
pub const most_wolves = 12

// Wolves of a pack that are this close are each other's companions.
pub const company_radius = 9

const den_radius = 7

// Only the marks that are this near a den have a say in where it moves to.
const home_radius = 45

const longest_move = 20

// Raising a pup takes this many portions.
const pup_cost = 8

pub type Pack {
  pub readonly id: PackId,
  pub readonly den: Vec2,
  pub readonly wolves: List<Wolf>,
  pub readonly hunt: Hunt = Hunt(),
  pub readonly disputes: Disputes,
  pub readonly missed_meals: Int = 0,
  births: Int,
}
  // No pack ever dies out, or grows without limit.
  claim fewest_wolves <= @wolves.size <= most_wolves
  // No den is ever outside the forest.
  claim land.has(@den)
  // Whatever its pack wanted, a wolf that last judged the border without a large party, and with a
  // stranger in its nose, isn't roaming, chasing, feeding or marching.
  claim every wolf in @wolves { is_heedful(wolf) }
  // No two wolves in the forest have the same number, so none can get another's meat.
  claim have_own_numbers(@wolves)
  claim every wolf in @wolves {
    wolf.id % pack_count == @id and 0 <= wolf.id < @births * pack_count
  }
  claim every method { @id == old @id }
  // Only hunting changes the hunt, and wolves only come and go at meals.
  claim every method except [provide] { identical(@hunt, old @hunt) }
  claim every method except [dine, lose_wolf] { are_the_same_wolves(old @wolves, @wolves) }
  claim every method except [step] { keeps_judgments(old @wolves, @wolves) }
  claim every method except [move_den_if_overrun] { identical(@den, old @den) }
  claim every method except [step] { identical(@disputes, old @disputes) }

pub fn Pack.new(id: PackId, den: Vec2, edit dice: Dice) -> Pack {
  require land.has(den)

  var wolves = List<Wolf>()
  for birth in 0..dice.pick(5, 10) { wolves.push(newborn(id, birth, den, edit dice)) }

  Pack { id, den, births: wolves.size, wolves, disputes: Disputes(edit dice) }
}

pub spec fn Pack.has_wolf(self, id: WolfId) -> Bool {
  any wolf in @wolves { wolf.id == id }
}

pub spec fn Pack.is_carrying_home(self, meat: Meat) -> Bool {
  every wolf in @wolves { meat.load(wolf.id) == 0 or wolf.errand == :go_home }
}

fn newborn(pack: PackId, birth: Int, den: Vec2, edit dice: Dice) -> Wolf {
  Wolf(birth * pack_count + pack, den + dice.direction() * 3, edit dice)
}

pub fn Pack.step(edit self, air: Air, edit scent: Scent, edit dice: Dice) {
  claim every k, wolf in @wolves { has_judged(wolf, (old @wolves)[k].at, old self, air.marks) }
  claim may_follow(old @disputes.march, @disputes.march)

  // The marks that were there are untouched. Each new one is fresh, has this pack's scent, and lies
  // where one of its wolves stood and marked. None of those is left out.
  spec earlier = old scent.marks
  claim scent.marks.size >= earlier.size and identical(scent.marks[..earlier.size], earlier)
  claim every mark in scent.marks[earlier.size..] {
    mark.age == 0 and mark.pack == @id and any k, wolf in @wolves {
      wolf.has_marked() and identical(mark.at, (old @wolves)[k].at)
    }
  }

  claim every k, wolf in @wolves {
    not wolf.has_marked()
      or any mark in scent.marks[earlier.size..] { identical(mark.at, (old @wolves)[k].at) }
  }

  places = @wolves.map(wolf => wolf.at)
  for edit wolf in @wolves { wolf.think(@den, edit dice) }
  @disputes.step(edit @wolves, @den, edit dice)

  // Each wolf heeds the marks just before it moves, so nothing that it was told can overrule them.
  prove have_only_new_plans(old @wolves, @wolves)
  for done, edit wolf in @wolves {
    invariant every k in 0..done {
      has_judged(@wolves[k], (old @wolves)[k].at, old self, air.marks)
    }

    // The wolf's own place is one of those that are counted.
    companions = places.count(place => land.is_within(place, wolf.at, company_radius)) - 1
    prove companions + 1 == (old @wolves).count(mate => land.is_within(mate.at, wolf.at, 9))
    sniff = air.sniff(wolf.at, @id)
    if sniff.stranger is some(mark) { @disputes.note(mark, air.is_trespass(mark, @id), @den) }
    if wolf.heed(sniff, companions, @den) { scent.lay(@id, wolf.at) }
    wolf.walk(edit dice)
  }
}

// Whether a wolf's verdict came from all of these marks, as they smell at a place, and from the
// wolves of its pack within nine paces of there, of which it's one.
pub spec fn has_judged(wolf: Wolf, at: Vec2, pack: Pack, marks: [Mark]) -> Bool {
  is_smell_of(wolf.smell, marks, at, pack.id)
    and wolf.companions + 1 == pack.wolves.count(mate => land.is_within(mate.at, at, 9))
    and wolf.verdict == nerve.judge(wolf.smell, wolf.companions)
}

spec fn are_the_same_wolves(before: [Wolf], after: [Wolf]) -> Bool {
  after.size == before.size and every k, wolf in after { wolf.id == before[k].id }
}

pub spec fn keeps_judgments(before: [Wolf], after: [Wolf]) -> Bool {
  every wolf in after {
    every was in before { was.id != wolf.id or has_same_judgment(was, wolf) }
  }
}

spec fn is_heedful(wolf: Wolf) -> Bool {
  wolf.smell.foreign == 0
    or wolf.companions >= 3
    or wolf.errand is not :roam | :chase | :feed | :march
}

// The wolves hunt, and any that has meat takes it to the den before it does anything else.
pub fn Pack.provide(edit self, edit herd: Herd, edit meat: Meat, edit dice: Dice) {
  claim every wolf in @wolves {
    meat.load(wolf.id) == 0 or (wolf.errand == :go_home and not land.is_within(wolf.at, @den, 7))
  }

  claim hunt.is_a_tick_later(old @hunt, @hunt)
  claim meat.killed - old meat.killed == @hunt.divided() - (old @hunt).divided()
  claim every id: WolfId { @has_wolf(id) or meat.load(id) == old meat.load(id) }

  // The whole pack is there to be counted when a kill is shared.
  claim before Hunt.step(_, hunters) { identical(hunters, old @wolves) }

  // A wolf only puts its meat down at its own den.
  claim before Meat.deliver(_, carrier, pack) {
    pack == old @id
      and any wolf in old @wolves { wolf.id == carrier and land.is_within(wolf.at, old @den, 7) }
  }

  @hunt.step(edit @wolves, edit herd, edit meat, edit dice)
  for done, edit wolf in @wolves {
    invariant every other in @wolves[..done] {
      meat.load(other.id) == 0
        or (other.errand == :go_home and not land.is_within(other.at, @den, 7))
    }

    if meat.load(wolf.id) == 0 { continue }
    if land.is_within(wolf.at, @den, den_radius) {
      meat.deliver(wolf.id, @id)
    } else if wolf.errand != :go_home {
      wolf.head_home(@den, edit dice)
    }
  }
}

// Each wolf eats one portion. A pack with plenty left raises a pup, and one that keeps going
// without loses a wolf.
pub fn Pack.dine(edit self, edit meat: Meat, edit dice: Dice) {
  claim meat.killed == old meat.killed and identical(meat.carried, old meat.carried)

  // A pack only eats from its own den.
  claim every other: PackId { other == @id or meat.stored[other] == old meat.stored[other] }

  // Any wolf that's here now was here before, or has just been born.
  claim every wolf in @wolves {
    wolf.id >= old @births * pack_count or any was in old @wolves { identical(was, wolf) }
  }

  // No wolf leaves with meat in its jaws.
  claim every wolf in old @wolves { meat.load(wolf.id) == 0 or @has_wolf(wolf.id) }

  if not meat.serve(@id, @wolves.size) {
    @missed_meals += 1
    if @missed_meals >= 2 { @lose_wolf(meat) }
    return
  }

  @missed_meals = 0
  has_plenty = meat.stored[@id] >= @wolves.size + pup_cost
  if has_plenty and @wolves.size < most_wolves and meat.serve(@id, pup_cost) {
    @wolves.push(newborn(@id, @births, @den, edit dice))
    @births += 1
  }
}

// A wolf that's carrying meat stays, or its share would be lost with it.
fn Pack.lose_wolf(edit self, meat: Meat) {
  if @wolves.size == fewest_wolves { return }
  leaver = @wolves.find_where(wolf => meat.load(wolf.id) == 0) else return
  _ = @wolves.remove(leaver)
}

// A den only moves to where strangers smell weaker. It goes more than seven paces, and no more than
// twenty, give or take rounding.
pub spec fn may_move_den(pack: Pack, to: Vec2, marks: [Mark]) -> Bool {
  identical(to, pack.den)
    or (0 <= strangers_at(marks, to, pack.id) < strangers_at(marks, pack.den, pack.id)
      and not land.is_within(to, pack.den, 7)
      and land.is_within(to, pack.den, 20.01))
}

// A pack whose den smells of strangers digs a new one among its own marks, if they smell weaker
// there.
pub fn Pack.move_den_if_overrun(edit self, air: Air, marks: [Mark]) {
  claim identical(self, Pack { ..old self, den: @den })
  claim may_move_den(old self, @den, air.marks)

  // Where it goes is settled by the marks within 45 paces alone.
  spec smelled = marks_near(air.marks, old @den)
  spec middle = (old self).middle_of(marks_near(marks, old @den))
  spec offered = site_toward(old @den, middle) else old @den
  claim if strangers_at(smelled, offered, @id) < strangers_at(smelled, old @den, @id) {
    identical(@den, offered)
  } else {
    identical(@den, old @den)
  }

  proof far_marks_are_not_smelled(air.marks, @den, @den, @id)
  proof far_marks_are_not_smelled(air.marks, @den, offered, @id)
  strangers = air.sniff(@den, @id).smell.foreign
  if strangers == 0 { return }

  nearby = marks.filter(mark => land.is_within(mark.at, @den, home_radius))
  prove identical(nearby, marks_near(marks, @den))
  site = site_toward(@den, @middle_of(nearby)) else return
  if air.sniff(site, @id).smell.foreign < strangers { @den = site }
}

// The mean place of the den and the pack's own marks, kept clear of the forest's edge.
fn Pack.middle_of(self, marks: [Mark]) -> Vec2 {
  proved require every mark in marks { land.is_within(mark.at, @den, 45) }
  claim 7 <= result.x <= 473 and 7 <= result.y <= 293

  var sum = @den, count: F32 = 1
  for mark in marks {
    invariant not sum.x.is_nan() and not sum.y.is_nan() and count.is_finite() and count >= 1

    if mark.pack == @id { (sum, count) = (sum + mark.at, count + 1) }
  }

  land.inside(sum / count, den_radius)
}

// As far toward a place as a den can move at once. It's none if that isn't worth the digging.
fn site_toward(den: Vec2, place: Vec2) -> Vec2? {
  proved require land.has(den) and 7 <= place.x <= 473 and 7 <= place.y <= 293
  claim if result is some(site) { land.has(site) }
  claim if result is some(site) { land.is_within(site, den, 20.01) }
  claim if result is some(site) { not land.is_within(site, den, 7) }

  if land.is_within(place, den, den_radius) { return none }
  if land.is_within(place, den, longest_move) { return place }

  den + land.toward(den, place) * longest_move
}
