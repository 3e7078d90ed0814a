// A pack: its den and its wolves.
import shading { Vec2 }
import ./air { Air }
import ./dice { Dice }
import ./dispute { Disputes }
import ./herd { Herd }
import ./hunt { Hunt }
import ./land
import ./meat { Meat }
import ./roster { PackId }
import ./scent { Scent }
import ./wolf { Wolf }

pub const fewest_wolves = 3
pub const most_wolves = 12

// Wolves of a pack that are this close are each other's companions.
pub const company_radius = 9

const den_radius = 7

pub type Pack {
  pub readonly id: PackId,
  pub readonly den: Vec2,
  pub readonly wolves: List<Wolf>,
  pub readonly hunt: Hunt = Hunt(),
  pub readonly disputes: Disputes,
}

pub fn Pack.new(id: PackId, den: Vec2, edit dice: Dice) -> Pack {
  var wolves = List<Wolf>()
  for k in 0..dice.pick(5, 10) {
    wolves.push(Wolf(k * roster.pack_count + id, den + dice.direction() * 4, edit dice))
  }

  Pack { id, den, wolves, disputes: Disputes(edit dice) }
}

pub fn Pack.step(edit self, air: Air, edit scent: Scent, edit dice: Dice) {
  places = @wolves.map(wolf => wolf.at)
  for edit wolf in @wolves { wolf.think(@den, edit dice) }
  @disputes.step(edit @wolves, @den, edit dice)

  // Each wolf heeds the marks just before it moves, so nothing that it was told can overrule them.
  for edit wolf in @wolves {
    // The wolf's own place is one of those that are counted.
    companions = places.count(place => land.is_within(place, wolf.at, company_radius)) - 1
    sniff = air.sniff(wolf.at, @id)
    if sniff.stranger is some(mark) { @disputes.note(mark, air.is_trespass(mark, @id), @den) }
    if wolf.heed(sniff, companions, @den) { scent.lay(@id, wolf.at) }
    wolf.walk(edit dice)
  }
}

// The wolves hunt, and any that has meat takes it to the den before it does anything else.
pub fn Pack.provide(edit self, edit herd: Herd, edit meat: Meat, edit dice: Dice) {
  @hunt.step(edit @wolves, edit herd, edit meat, edit dice)
  for edit wolf in @wolves {
    if meat.load(wolf.id) == 0 { continue }
    if land.is_within(wolf.at, @den, den_radius) {
      meat.deliver(wolf.id, @id)
    } else if wolf.errand != :go_home {
      wolf.head_home(@den, edit dice)
    }
  }
}
