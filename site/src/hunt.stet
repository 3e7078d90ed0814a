// A pack's hunting: the chase, the kill, and the sharing out of the meat.
import shading { Vec2, direction }
import ./dice { Dice }
import ./herd { Herd }
import ./land { second }
import ./meat { Meat, Scraps, WolfId, split }
import ./wolf { Wolf, have_only_new_plans }

// A wolf notices a deer from this far away, and has lost it at half as far again.
const sight = 9

// Packmates come from this far to a kill, and get a share if they're at it when it's divided.
const call_distance = 30
const sharing_distance = 4
const ticks_before_sharing = 5 * second

// `wait` is the number of ticks until it's divided.
pub data Kill { at: Vec2, portions: Size, wait: Size = ticks_before_sharing }

// A pack has one kill at a time. `caught` adds up the portions of all its kills, from the moment
// that each deer falls. `rest` is for how many more ticks it will start no chase.
pub type Hunt {
  pub readonly kill: Kill? = none,
  pub readonly kills: Int = 0,
  pub readonly caught: Int = 0,
  rest: Int = 0,
}

pub fn Hunt.new() -> Hunt { Hunt {} }

// The portions that have been caught, and no longer lie whole.
pub spec fn Hunt.divided(self) -> Int { @caught - (@kill?.portions else 0) }

// What a tick does to a hunt. A kill lies untouched until its wait is over, and is then gone.
// There's only a new one if there was none, and it's counted at once.
pub spec fn is_a_tick_later(before: Hunt, after: Hunt) -> Bool {
  if before.kill is some(kill) {
    after.kills == before.kills
      and after.caught == before.caught
      and if kill.wait == 0 {
        after.kill is none
      } else {
        identical(after.kill, some(Kill { ..kill, wait: kill.wait - 1 }))
      }
  } else if after.kill is some(kill) {
    after.kills == before.kills + 1
      and after.caught == before.caught + kill.portions
      and 11 <= kill.portions <= 23
      and kill.wait == 5 * second
  } else {
    after.kills == before.kills and after.caught == before.caught
  }
}

pub spec fn have_own_numbers(wolves: [Wolf]) -> Bool {
  every later in 0..wolves.size {
    every earlier in 0..later { wolves[earlier].id < wolves[later].id }
  }
}

spec fn is_in_party(wolf: Wolf, kill: Kill) -> Bool {
  wolf.errand == :feed and land.is_within(wolf.at, kill.at, 4)
}

// Each wolf that has come to feed, and is within four paces, gets the same whole share. No other
// wolf in the forest gets any, and the remainder is left where the kill was.
spec fn is_shared_out(kill: Kill, wolves: [Wolf], before: Meat, after: Meat) -> Bool {
  (share, left) = split(kill.portions, wolves.count(wolf => is_in_party(wolf, kill)))
  identical(
    after.scraps,
    if left == 0 {
      before.scraps
    } else {
      before.scraps + [Scraps { at: kill.at, portions: left }]
    },
  )
    and every id: WolfId {
      is_fed = any wolf in wolves { wolf.id == id and is_in_party(wolf, kill) }
      after.load(id) == before.load(id) + (if is_fed { share } else { 0 })
    }
}

pub fn Hunt.step(
  edit self,
  edit wolves: [Wolf],
  edit herd: Herd,
  edit meat: Meat,
  edit dice: Dice,
) {
  proved require have_own_numbers(wolves)
  claim have_only_new_plans(old wolves, wolves)

  // No wolf that has turned back is called out again to chase or to feed.
  claim every k, wolf in wolves {
    (old wolves)[k].errand.is_outbound or wolf.errand == (old wolves)[k].errand
  }

  claim is_a_tick_later(old self, self)
  claim meat.killed - old meat.killed == @divided() - (old self).divided()

  claim if old @kill is some(kill) and kill.wait == 0 {
    is_shared_out(kill, wolves, old meat, meat)
  } else {
    identical(meat, old meat)
  }

  // No deer dies without becoming a kill.
  claim Herd.replace_with_fawn.calls.size == @kills - old @kills

  @rest -= 1
  if @kill is some(kill) {
    @kill = feed(kill, edit wolves, edit meat)
    return
  }

  for edit wolf in wolves {
    if wolf.errand == :chase and @kill is none {
      @run_down(edit wolf, edit herd, edit dice)
    } else if wolf.errand == :roam and @rest <= 0 and dice.chance(0.04) {
      if herd.deer_near(wolf.at, sight) is some(deer) { wolf.chase(deer, herd.deer[deer].at) }
    }
  }
}

fn Hunt.run_down(edit self, edit wolf: Wolf, edit herd: Herd, edit dice: Dice) {
  at = herd.deer[wolf.quarry].at
  if not land.is_within(wolf.at, at, sight * 1.5) { return wolf.give_up() }
  if not land.is_within(wolf.at, at, 2) { return wolf.aim(at) }

  // A deer often kicks free of one wolf, and seldom of three.
  if not dice.chance(0.3 + 0.25 * F32(wolf.companions)) {
    @rest = 3 * second
    return wolf.give_up()
  }

  herd.replace_with_fawn(wolf.quarry, edit dice)
  portions = dice.pick(11, 23)
  @kill = Kill { at, portions }
  @kills += 1
  @caught += portions
  @rest = ticks_before_sharing + dice.pick(0, 16 * second)
}

// Returns the kill as it is a tick later, or none once it has been divided.
fn feed(kill: Kill, edit wolves: [Wolf], edit meat: Meat) -> Kill? {
  proved require have_own_numbers(wolves)

  for k, edit wolf in wolves {
    if wolf.errand == :feed and wolf.has_arrived() { wolf.face(kill.at) }
    if wolf.errand is :roam | :chase and land.is_within(wolf.at, kill.at, call_distance) {
      wolf.begin(:feed, kill.at + direction(F32(k) * 2.4) * 2.6, kill.wait + 2)
    }
  }

  if kill.wait > 0 { return Kill { ..kill, wait: kill.wait - 1 } }

  meat.divide(kill.at, kill.portions, party_at(kill, wolves))
  none
}

fn party_at(kill: Kill, wolves: [Wolf]) -> Set<WolfId> {
  proved require have_own_numbers(wolves)
  claim result.size == wolves.count(wolf => is_in_party(wolf, kill))
  claim every id: WolfId {
    result.has(id) == any wolf in wolves { wolf.id == id and is_in_party(wolf, kill) }
  }

  var party = Set<WolfId>()
  for k, wolf in wolves {
    invariant party.size == wolves[..k].count(other => is_in_party(other, kill))
    invariant every id: WolfId {
      party.has(id) == any other in wolves[..k] { other.id == id and is_in_party(other, kill) }
    }

    if wolf.errand == :feed and land.is_within(wolf.at, kill.at, sharing_distance) {
      party.add(wolf.id)
    }
  }

  party
}
