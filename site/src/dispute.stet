// How a pack comes to march on a border. This only chooses where the wolves go together. Whether
// they get past the marks there is still for each of them to judge.
import shading { Vec2, direction }
import ./dice { Dice }
import ./land { second }
import ./roster { PackId }
import ./scent { Mark }
import ./wolf { Wolf, have_only_new_plans }

pub type Stage = gathering | marching

// `mark` is the number of the rival's mark, and `at` is where it lay. An answer is to a trespass,
// and any other march is for more room. `wait` is the number of ticks left in this stage.
pub data March {
  rival: PackId,
  mark: Int,
  at: Vec2,
  is_answer: Bool,
  stage: Stage = :gathering,
  wait: Int = ticks_to_gather,
}

const ticks_to_gather = 6 * second
const ticks_to_march = 11 * second

// Until the first borders have formed, packs blunder into each other and no offense is taken.
const ticks_to_settle = 45 * second

// A pack of this many wolves wants more room.
const crowded = 7

// For this long after a march, a pack won't answer the same rival. Otherwise no feud would end.
const truce = 60 * second

// `closest` is the stranger's mark that's nearest the den, of those smelled since the last march.
// `calm` counts the ticks since that march, and the pack grows restless when it reaches
// `restless_at`.
pub type Disputes {
  pub readonly march: March? = none,
  closest: Mark? = none,
  last_rival: PackId? = none,
  calm: Int = 0,
  unsettled: Int = ticks_to_settle,
  restless_at: Int,
}
  claim if @march is some(march) { march.stage == :marching or march.wait <= ticks_to_gather }

// What a tick does to a pack's march. One that isn't new is the one that was there before, and one
// only ends, or gives way to a new one, once it has marched.
pub spec fn may_follow(before: March?, after: March?) -> Bool {
  if after is some(march) and not march.is_new() {
    before is some(was) and is_same_dispute(was, march)
  } else {
    before is not some(was) or was.stage == :marching
  }
}

pub spec fn is_same_dispute(a: March, b: March) -> Bool {
  a.rival == b.rival and a.mark == b.mark and identical(a.at, b.at) and a.is_answer == b.is_answer
}

pub fn Disputes.new(edit dice: Dice) -> Disputes {
  Disputes { restless_at: dice.pick(55 * second, 300 * second) }
}

// Takes note of a stranger's mark that one of the pack has smelled.
pub fn Disputes.note(edit self, stranger: Mark, is_trespass: Bool, den: Vec2) {
  // A march that begins here is an answer to this very mark.
  claim identical(@march, old @march)
    or (old @march is none
      and @march is some(march)
      and march.is_new()
      and march.is_answer
      and march.mark == stranger.number)

  if @march is not none or @unsettled > 0 { return }

  is_in_truce = @last_rival == stranger.pack and @calm < truce
  if is_trespass and not is_in_truce {
    @march = March { rival: stranger.pack, mark: stranger.number, at: stranger.at, is_answer: true }
  } else if @closest is not some(mark)
      or land.is_within(stranger.at, den, (mark.at - den).length()) {
    @closest = stranger
  }
}

pub fn Disputes.step(edit self, edit wolves: [Wolf], den: Vec2, edit dice: Dice) {
  claim have_only_new_plans(old wolves, wolves)
  claim may_follow(old @march, @march)
  claim if old @march is none and @march is some(push) { not push.is_answer }

  if @march is some(march) {
    @march = march.advance(edit wolves, den)
    if @march is none {
      self = Disputes { ..Disputes(edit dice), last_rival: march.rival, unsettled: 0 }
    }

    return
  }

  @calm += 1
  @unsettled = max(@unsettled - 1, 0)
  if @calm >= @restless_at and wolves.size >= crowded and @closest is some(mark) {
    @march = March { rival: mark.pack, mark: mark.number, at: mark.at, is_answer: false }
  }
}

// Whether it began in the last tick. That may be the very tick in which the pack's last one ended.
pub fn March.is_new(self) -> Bool { @stage == :gathering and @wait == ticks_to_gather }

// Returns the march as it is a tick later, or none once it's over.
fn March.advance(self, edit wolves: [Wolf], den: Vec2) -> March? {
  if @stage == :marching {
    is_over = @wait == 0 or not wolves.any(wolf => wolf.errand == :march)
    return if is_over { none } else { March { ..self, wait: @wait - 1 } }
  }

  for k, edit wolf in wolves {
    place_in_party = direction(F32(k) * 2.4) * (2.5 + F32(k) * 0.25)
    if wolf.errand is :rest | :roam | :chase {
      wolf.begin(:gather, den + place_in_party, @wait + 2)
    }

    if wolf.errand == :gather and @wait == 0 {
      wolf.begin(:march, @at + land.toward(den, @at) * 6 + place_in_party, ticks_to_march)
    }
  }

  if @wait > 0 {
    March { ..self, wait: @wait - 1 }
  } else {
    March { ..self, stage: :marching, wait: ticks_to_march }
  }
}
