// One entry in the chronicle, and how it's worded.
import shading { Vec2 }
import ./land { second }
import ./roster { PackId }

// An entry's ground is the patches whose middles are this near its mark.
pub const ground_radius = 20

// A pack has to come out this many patches ahead of the other, or they drew.
const clear_lead = 10

const square_paces_in_a_patch = 9

// A number of patches for the pack that marched, and one for its rival.
pub data Patches { pack: Int, rival: Int }

pub type Outcome = better | worse | drew

// A dispute, which may have answered a forged mark, or a forgery that no pack answered.
pub type Event = dispute(rival: PackId, change: Patches, is_forged: Bool) | unanswered

// `time` is when it was written, and `began` is when its event did, both in ticks since 0:00.
// `pack` is the first that it names. `mark` is the number of the mark that it's about, which lay
// `at` that place.
pub data Entry { time: Int, began: Int, pack: PackId, mark: Int, at: Vec2, event: Event }

// The entries that the viewer wants to see.
pub type Topic = everything | forgeries | pack(PackId)

pub fn Patches.since(self, before: Patches) -> Patches {
  Patches { pack: @pack - before.pack, rival: @rival - before.rival }
}

fn outcome_of(change: Patches) -> Outcome {
  claim (result == :better) == (change.pack >= change.rival + 10)
  claim (result == :worse) == (change.rival >= change.pack + 10)

  lead = change.pack - change.rival
  if lead >= clear_lead { :better } else if lead <= -clear_lead { :worse } else { :drew }
}

pub fn Entry.is_about(self, topic: Topic) -> Bool {
  match topic {
    :everything => true
    :forgeries => @event is :unanswered | :dispute(_, _, true)
    :pack(pack) => @pack == pack or (@event is :dispute(rival, _, _) and rival == pack)
  }
}

pub fn Entry.text(self) -> Text {
  name = roster.name(@pack)
  match @event {
    :unanswered => "No pack answered your forgery in {name}'s scent"
    :dispute(rival, change, _) => match outcome_of(change) {
      :better => "{name} got the better of {roster.name(rival)}"
      :worse => "{name} came off worse against {roster.name(rival)}"
      :drew => "{name} and {roster.name(rival)} drew"
    }
  }
}

// What a pack has gained or lost, in square paces.
pub fn area_text(patches: Int) -> Text {
  sign = if patches > 0 { "+" } else if patches < 0 { "−" } else { "" }
  "{sign}{(patches.abs() * square_paces_in_a_patch).with_commas()}"
}

pub fn time_text(ticks: Int) -> Text {
  seconds = ticks / second
  "{seconds / 60}:{(seconds % 60).zero_pad(2)}"
}
