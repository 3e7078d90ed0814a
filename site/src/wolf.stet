// One wolf: what it's doing, how it answers a stranger's mark, and how it moves.
import shading { Vec2, direction }
import ./air { Sniff }
import ./dice { Dice }
import ./herd { DeerId }
import ./land { second }
import ./meat { WolfId }
import ./nerve { Smell, Verdict }

// A pace is in paces a tick. A wolf gives up an outbound errand when it turns back. An errand that
// lingers goes on after the wolf has reached its goal, until its patience runs out.
pub table Errand | pace: F32 | is_outbound: Bool | lingers: Bool {
  rest           | 0         | false             | true
  roam           | 0.5       | true              | false
  chase          | 1.1       | true              | true
  feed           | 0.85      | true              | true
  gather         | 0.9       | false             | true
  march          | 0.62      | true              | false
  retreat        | 0.65      | false             | false
  go_home        | 0.55      | false             | false
}

// With no border to stop it, a wolf would roam this far from its den.
const range = 75

const ticks_between_marks = 15
const faint = 35

// `stride` is how far it moved in the last tick, and `patience` how many more ticks it will give to
// its errand. `facing` is its heading with the swerves smoothed out.
pub type Wolf {
  pub readonly id: WolfId,
  pub readonly at: Vec2,
  pub readonly stride: Vec2 = Vec2.zero(),
  pub readonly errand: Errand = :rest,
  pub readonly smell: Smell = Smell {},
  pub readonly companions: Size = 0,
  pub readonly verdict: Verdict = :at_ease,
  pub readonly facing: Vec2 = Vec2.zero(),
  pub readonly quarry: DeerId = 0,
  heading: Vec2,
  goal: Vec2,
  patience: Int,
  since_mark: Size = 0,
}
  // A wolf keeps its number, and only moves by walking.
  claim every method { @id == old @id }
  claim every method except [walk] { identical(@at, old @at) }
  // What it last made of the border stands until it next judges.
  claim every method except [heed] {
    has_same_judgment(old self, self) and @since_mark == old @since_mark
  }

pub spec fn has_same_judgment(before: Wolf, after: Wolf) -> Bool {
  after.smell == before.smell
    and after.companions == before.companions
    and after.verdict == before.verdict
    and after.has_marked() == before.has_marked()
}

// Whether it marked when it last judged the border.
pub spec fn Wolf.has_marked(self) -> Bool { @since_mark == 0 }

// Whether the wolves differ in no more than what they mean to do.
pub spec fn have_only_new_plans(before: [Wolf], after: [Wolf]) -> Bool {
  after.size == before.size and every k, wolf in after {
    wolf.id == before[k].id
      and identical(wolf.at, before[k].at)
      and has_same_judgment(before[k], wolf)
  }
}

pub fn Wolf.new(id: WolfId, at: Vec2, edit dice: Dice) -> Wolf {
  Wolf { id, at, heading: dice.direction(), goal: at, patience: dice.pick(0, 3 * second) }
}

pub fn Wolf.begin(edit self, errand: Errand, goal: Vec2, patience: Int) {
  (@errand, @goal, @patience) = (errand, land.inside(goal, 2), patience)
}

pub fn Wolf.chase(edit self, deer: DeerId, at: Vec2) {
  @quarry = deer
  @begin(:chase, at, 4 * second)
}

pub fn Wolf.aim(edit self, goal: Vec2) { @goal = goal }

pub fn Wolf.face(edit self, place: Vec2) { @facing = land.toward(@at, place) }

pub fn Wolf.give_up(edit self) { @begin(:rest, @at, second) }

// Moves on to the next errand if this one is over.
pub fn Wolf.think(edit self, den: Vec2, edit dice: Dice) {
  @patience -= 1
  if @patience > 0 and (@errand.lingers or not @has_arrived()) { return }

  match @errand {
    :go_home => @begin(:rest, @at, dice.pick(second, 4 * second))
    :rest => @set_out(den, edit dice)
    :retreat if @verdict == :turn_back => @head_home(den, edit dice)
    else => if dice.chance(0.08) { @head_home(den, edit dice) } else { @set_out(den, edit dice) }
  }
}

pub fn Wolf.has_arrived(self) -> Bool { land.is_within(@at, @goal, 0.8) }

pub fn Wolf.head_home(edit self, den: Vec2, edit dice: Dice) {
  @begin(:go_home, den + dice.direction() * dice.between(3, 6), 30 * second)
}

// Each trip goes a little further round the den than the last, so a wolf works along its border.
fn Wolf.set_out(edit self, den: Vec2, edit dice: Dice) {
  sweep: F32 = if @id % 2 == 0 { 1 } else { -1 }
  side = if land.is_within(@at, den, 8) { dice.direction() } else { land.toward(den, @at) }
  bearing = side.rotate(direction(sweep * dice.between(0.25, 0.8)))
  distance = if dice.chance(0.7) { range } else { dice.between(6, 24) }
  @begin(:roam, den + bearing * distance, 14 * second)
}

// Judges the border, and drops whatever it was doing if it has to turn back. Returns whether it
// marks the place.
pub fn Wolf.heed(edit self, sniff: Sniff, companions: Size, den: Vec2) -> Bool {
  claim @verdict == nerve.judge(sniff.smell, companions)
  claim @smell == sniff.smell and @companions == companions

  // A wolf that was on its way out turns round, even from a chase. Any other keeps to where it was
  // going.
  claim if @verdict == :turn_back and (old @errand) is :roam | :chase | :feed | :march {
    @errand == :retreat
  } else {
    @errand == old @errand and identical(@goal, old @goal)
  }

  // A wolf that's on its way out marks where it smells strangers, and wherever its own pack's scent
  // has run out, but only once in a second and a half.
  claim @since_mark == (if result { 0 } else { old @since_mark + 1 })
  claim result
    == ((old @errand) is :roam | :chase | :feed | :march
      and (sniff.smell.foreign > 0 or sniff.smell.own < 35)
      and old @since_mark + 1 >= 15)

  verdict = nerve.judge(sniff.smell, companions)
  is_going_out = @errand.is_outbound
  (@smell, @companions, @verdict) = (sniff.smell, companions, verdict)
  if verdict == :turn_back and is_going_out { @turn_back(sniff.stranger?.at else @at, den) }

  // One that's already making for home doesn't stop to mark.
  has_reason = verdict != :at_ease or sniff.smell.own < faint
  @since_mark += 1
  if not is_going_out or not has_reason or @since_mark < ticks_between_marks { return false }

  @since_mark = 0
  true
}

// It backs away from the stranger, and bears toward its den as far as that allows.
fn Wolf.turn_back(edit self, stranger: Vec2, den: Vec2) {
  (homeward, away) = (land.toward(@at, den), land.toward(stranger, @at))
  pull_toward_stranger = max(-homeward.dot(away), 0)
  way_back = (homeward + away * (pull_toward_stranger + 0.6)).normalize_or_zero()
  @heading = way_back
  @begin(:retreat, @at + way_back * 7, 3 * second)
}

pub fn Wolf.walk(edit self, edit dice: Dice) {
  claim @errand == old @errand and (@errand != :rest or identical(@at, old @at))

  if @errand == :rest or @has_arrived() {
    @stride = Vec2.zero()
    return
  }

  // A roaming wolf casts about, until it's so near its goal that it would only circle it.
  is_casting = @errand == :roam and not land.is_within(@at, @goal, 8)
  eagerness: F32 = if is_casting { 0.12 } else { 0.5 }
  to_goal = @goal - @at
  off_course = @heading.cross(to_goal).atan2(@heading.dot(to_goal))
  turn = off_course * eagerness + dice.between(-0.25, 0.25)
  @heading = @heading.rotate(direction(turn)).normalize_or_zero()
  @facing = @facing.mix(@heading, 0.3)

  // It slows as it arrives, so that it doesn't overshoot.
  next = land.inside(@at + @heading * min(@errand.pace, to_goal.length() * 0.6), 1)
  (@stride, @at) = (next - @at, next)
}
