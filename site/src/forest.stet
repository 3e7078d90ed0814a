// Everything that lives in the forest, and the order in which it moves. Nothing here draws.
import shading { Vec2, vec2 }
import ./air { Air }
import ./dice { Dice }
import ./dispute { may_follow }
import ./herd { Herd }
import ./hunt { Hunt }
import ./land { second }
import ./meat { Meat, WolfId }
import ./pack { Pack, has_judged, keeps_judgments, may_move_den }
import ./roster { PackId, pack_count }
import ./scent { Mark, Scent }
import ./tracks { Print, Tracks }
import ./weather { Shower, Weather, shower_radius }

// A mark is revocable, which means that it can still be taken back, until a tick has run on it.
// Those are the ones numbered from `first_revocable` on. The chronicle chooses which of them go, as
// only it knows where a forgery begins. The forest keeps its own count in order to check that
// choice, so that marks only fade with age whatever the chronicle says.
pub type Forest {
  pub readonly ticks: Int = 0,
  pub readonly packs: List<Pack>,
  pub readonly scent: Scent = Scent(),
  pub readonly tracks: Tracks = Tracks(),
  pub readonly meat: Meat = Meat(),
  pub readonly weather: Weather = Weather(),
  pub readonly herd: Herd,
  pub readonly first_revocable: Int = 0,
  dice: Dice,
}
  // No pack comes, goes or takes another's place.
  claim @packs.size == pack_count and every id, pack in @packs { pack.id == id }
  // Every portion of every kill is in the meat's ledger once, unless that kill still lies whole.
  claim @meat.killed == @packs.sum(pack => pack.hunt.divided())
  // All the meat that's being carried has a wolf to carry it.
  claim every id: WolfId {
    @meat.load(id) == 0 or any pack in @packs { pack.has_wolf(id) }
  }
  // Only time and a forger change the marks.
  claim every pub method except [step, forge, take_back] { identical(@scent, old @scent) }
  // Only time changes or removes a mark that was there when the last tick ended.
  claim @first_revocable <= @scent.laid
  claim every pub method except [step] {
    @first_revocable == old @first_revocable
      and identical(@irrevocable_marks(), old @irrevocable_marks())
  }
  // Only time changes the packs, their meat and the deer.
  claim every pub method except [step] {
    identical(@packs, old @packs) and identical(@meat, old @meat) and identical(@herd, old @herd)
  }

spec fn Forest.irrevocable_marks(self) -> [Mark] {
  @scent.marks.filter(mark => mark.number < @first_revocable)
}

proof fn filter_twice(marks: [Mark], first: Int, lower: Int) {
  require lower <= first
  claim identical(
    marks.filter(mark => mark.number < first).filter(mark => mark.number < lower),
    marks.filter(mark => mark.number < lower),
  )

  if marks.size > 0 { filter_twice(marks[1..], first, lower) }
}

// The marks as they are a tick later. Each is a tick older, or sixty if it's within 17 paces of a
// shower, and those that have reached 700 are gone.
spec fn aged(marks: [Mark], showers: [Shower]) -> [Mark] {
  marks
    .map(mark => Mark { ..mark, age: mark.age + (if is_under(showers, mark.at) { 60 } else { 1 }) })
    .filter(mark => mark.age < 700)
}

spec fn is_under(showers: [Shower], at: Vec2) -> Bool {
  any shower in showers { land.is_within(shower.at, at, 17) }
}

// What a tick does to the marks. The old ones age, and any that follow them are fresh, and lie
// where a wolf of their own pack was standing.
spec fn are_a_tick_later(before: Forest, marks: [Mark]) -> Bool {
  kept = aged(before.scent.marks, before.weather.showers)
  marks.size >= kept.size
    and identical(marks[..kept.size], kept)
    and every mark in marks[kept.size..] {
      mark.age == 0 and any wolf in before.packs[mark.pack].wolves { identical(wolf.at, mark.at) }
    }
}

// Whether every wolf that has just chosen to mark has a fresh mark of its pack where it stood.
spec fn are_all_kept(before: Forest, packs: [Pack], marks: [Mark]) -> Bool {
  every pack in packs { has_left_marks(before.packs[pack.id], pack, marks) }
}

spec fn has_left_marks(before: Pack, pack: Pack, marks: [Mark]) -> Bool {
  every wolf in pack.wolves {
    every was in before.wolves {
      was.id != wolf.id or not wolf.has_marked() or any mark in marks {
        mark.age == 0 and mark.pack == pack.id and identical(mark.at, was.at)
      }
    }
  }
}

// Whether each wolf has judged the border from where it stood, by the marks on the snow and the
// packmates around it. The marks have aged, but none of this tick's new ones is among them.
spec fn have_all_judged(before: Forest, packs: [Pack]) -> Bool {
  marks = aged(before.scent.marks, before.weather.showers)
  every pack in packs {
    every wolf in pack.wolves {
      every was in before.packs[pack.id].wolves {
        was.id != wolf.id or has_judged(wolf, was.at, before.packs[pack.id], marks)
      }
    }
  }
}

spec fn may_move_dens(before: Forest, packs: [Pack]) -> Bool {
  marks = aged(before.scent.marks, before.weather.showers)
  every pack in packs { may_move_den(before.packs[pack.id], pack.den, marks) }
}

pub spec fn do_marches_follow(before: [Pack], packs: [Pack]) -> Bool {
  every pack in packs {
    may_follow(before[pack.id].disputes.march, pack.disputes.march)
  }
}

pub fn Forest.new(seed: u32) -> Forest {
  var dice = Dice(seed), packs = List<Pack>()
  for id in 0..pack_count { packs.push(Pack(id, den_site(id, edit dice), edit dice)) }
  herd = Herd(edit dice)
  Forest { packs, herd, dice }
}

// A forest whose packs have had time to find their neighbors. The deer take far longer to work out,
// so they only move for the last few seconds.
pub fn Forest.settled(seed: u32) -> Forest {
  var forest = Forest(seed)
  for _ in 0..50 * second { forest.move_wolves() }
  for _ in 0..10 * second { forest.step() }
  forest
}

// The dens begin in five staggered rows of eight, and each is nudged out of line.
fn den_site(pack: PackId, edit dice: Dice) -> Vec2 {
  (column, row) = (pack % 8, pack / 8)
  stagger: F32 = if row % 2 == 0 { 0.3 } else { 0.7 }
  in_line = vec2((F32(column) + stagger) / 8, (F32(row) + 0.5) / 5) * land.size
  land.inside(in_line + dice.direction() * dice.between(4, 14), 14)
}

pub fn Forest.step(edit self) {
  claim @ticks == old @ticks + 1 and are_a_tick_later(old self, @scent.marks)

  claim are_all_kept(old self, @packs, @scent.marks)
  claim have_all_judged(old self, @packs)
  claim may_move_dens(old self, @packs)
  claim do_marches_follow(old @packs, @packs)

  // From now on, every mark that's on the snow can only fade.
  claim @first_revocable == @scent.laid

  // No kill is kept waiting, or taken early.
  claim every k, pack in @packs { hunt.is_a_tick_later((old @packs)[k].hunt, pack.hunt) }

  // Every wolf that has meat is on its way home.
  claim every pack in @packs { pack.is_carrying_home(@meat) }

  // Nothing goes around the rules for killing, sharing and putting meat down.
  claim never uses Herd.replace_with_fawn except [Hunt.step]
  claim never uses Meat.divide except [Hunt.step]
  claim never uses Hunt.step except [Pack.provide]
  claim never uses Meat.deliver except [Pack.provide]

  @move_wolves()
  wolves = @packs.flat_map(pack => pack.wolves.map(wolf => wolf.at))
  @herd.step(@tracks.patches, wolves, edit @dice)
  @feed_packs()
  if @ticks % second == 0 { @meat.scavenge() }
}

fn Forest.feed_packs(edit self) {
  claim every pack in @packs { pack.is_carrying_home(@meat) }
  claim every k, pack in @packs { identical(pack.den, (old @packs)[k].den) }
  claim every k, pack in @packs { identical(pack.disputes, (old @packs)[k].disputes) }
  claim every k, pack in @packs { keeps_judgments((old @packs)[k].wolves, pack.wolves) }
  claim every k, pack in @packs { hunt.is_a_tick_later((old @packs)[k].hunt, pack.hunt) }

  for done, edit pack in @packs {
    invariant every id: WolfId {
      @meat.load(id) == 0 or any other in @packs { other.has_wolf(id) }
    }

    invariant every k in 0..done { @packs[k].is_carrying_home(@meat) }

    pack.provide(edit @herd, edit @meat, edit @dice)
    if is_mealtime(pack.id, @ticks) { pack.dine(edit @meat, edit @dice) }
  }
}

// A pack eats every ten seconds, and each at its own time.
fn is_mealtime(pack: PackId, ticks: Int) -> Bool { (ticks + pack * 3) % (10 * second) == 0 }

fn Forest.move_wolves(edit self) {
  claim @ticks == old @ticks + 1 and are_a_tick_later(old self, @scent.marks)
  claim are_all_kept(old self, @packs, @scent.marks)
  claim have_all_judged(old self, @packs)
  claim may_move_dens(old self, @packs)
  claim do_marches_follow(old @packs, @packs)
  claim every k, pack in @packs { identical(pack.hunt, (old @packs)[k].hunt) }
  claim @first_revocable == @scent.laid

  @ticks += 1
  @weather_the_ground()

  // Every pack smells the marks as they were when the tick began, so none gains by going first.
  air = Air.of(@scent.marks)
  for done, edit pack in @packs {
    invariant every k in 0..done {
      every j, wolf in @packs[k].wolves {
        has_judged(wolf, (old @packs)[k].wolves[j].at, (old @packs)[k], air.marks)
      }
    }

    invariant every k in 0..done { has_left_marks((old @packs)[k], @packs[k], @scent.marks) }
    invariant every k in 0..done { may_move_den((old @packs)[k], @packs[k].den, air.marks) }

    pack.step(air, edit @scent, edit @dice)
    if is_mealtime(pack.id, @ticks) { pack.move_den_if_overrun(air, @scent.marks) }
  }

  @first_revocable = @scent.laid
  @leave_tracks()
}

fn Forest.weather_the_ground(edit self) {
  claim identical(@scent.marks, aged(old @scent.marks, old @weather.showers))

  weather = @weather
  @scent.fade(at => weather.is_wet(at))
  for shower in weather.showers { @tracks.rinse(shower.at, shower_radius) }
  @weather.step()
  if @ticks % second == 0 { @tracks.snow_over(@ticks) }
}

// A wolf that's moving leaves a print at every other tick, with its left and right paws in turn.
fn Forest.leave_tracks(edit self) {
  if @ticks % 2 != 0 { return }

  side: F32 = if @ticks % 4 == 0 { 0.2 } else { -0.2 }
  for pack in @packs {
    for wolf in pack.wolves {
      heading = wolf.stride.normalize() else continue
      at = wolf.at - wolf.stride + heading.perpendicular() * side
      @tracks.tread(Print { at, heading, pack: pack.id, tick: @ticks })
    }
  }
}

// ## What the viewer can do

pub fn Forest.rain_on(edit self, at: Vec2) { @weather.rain_on(at) }

// A forged mark is laid just as a wolf's is, so no nose can tell them apart.
pub fn Forest.forge(edit self, pack: PackId, at: Vec2) {
  spec earlier = old @scent.marks
  claim @scent.marks.size == earlier.size + 1 and identical(@scent.marks[..earlier.size], earlier)
  claim @scent.marks.last() is some(mark)
    and mark.pack == pack
    and mark.age == 0
    and identical(mark.at, land.inside(at, 0))

  @scent.lay(pack, land.inside(at, 0))
}

// Takes back the forged mark with this number, and those after it. The guard checks the chronicle,
// which has named that mark as a revocable one.
pub fn Forest.take_back(edit self, first: Int) {
  require @first_revocable <= first <= @scent.laid
  claim identical(@scent.marks, (old @scent.marks).filter(mark => mark.number < first))
  claim identical(self, Forest { ..old self, scent: @scent }) and @scent.laid == first

  @scent.take_back(first)
  proof filter_twice(old @scent.marks, first, @first_revocable)
}

// Whether nothing has happened to a forest but that marks have been forged.
pub spec fn Forest.is_only_forged_since(self, before: Forest) -> Bool {
  identical(self, Forest { ..before, scent: @scent })
    and @scent.laid >= before.scent.laid
    and identical(@scent.marks.filter(mark => mark.number < before.scent.laid), before.scent.marks)
}

// The pack that holds a place, or else the one whose den is nearest.
pub fn Forest.pack_at(self, at: Vec2) -> PackId {
  @tracks.holder_at(at) else @nearest_den(at, none)
}

// The neighbor whose mark would give most offense at a place.
pub fn Forest.rival_at(self, at: Vec2) -> PackId { @nearest_den(at, @pack_at(at)) }

fn Forest.nearest_den(self, at: Vec2, except: PackId?) -> PackId {
  dens = @packs.map(pack => (pack.id, pack.den)).filter(((id, _)) => id != except)
  nearest = dens.min_by(((_, den)) => (den - at).length()) else panic("there's only one pack")
  nearest.0
}
