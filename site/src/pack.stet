// A pack: its den and its wolves.
import shading { Vec2 }
import ./air { Air }
import ./dice { Dice }
import ./land
import ./roster { PackId }
import ./scent { Scent }
import ./wolf { Wolf }

pub const fewest_wolves = 3
pub const most_wolves = 12

// Wolves of a pack that are this close are each other's companions.
pub const company_radius = 9

pub type Pack { pub readonly id: PackId, pub readonly den: Vec2, pub readonly wolves: List<Wolf> }

pub fn Pack.new(id: PackId, den: Vec2, edit dice: Dice) -> Pack {
  var wolves = List<Wolf>()
  for k in 0..dice.pick(5, 10) {
    wolves.push(Wolf(k * roster.pack_count + id, den + dice.direction() * 4, edit dice))
  }

  Pack { id, den, wolves }
}

pub fn Pack.step(edit self, air: Air, edit scent: Scent, edit dice: Dice) {
  places = @wolves.map(wolf => wolf.at)
  for edit wolf in @wolves {
    wolf.think(@den, edit dice)

    // The wolf's own place is one of those that are counted.
    companions = places.count(place => land.is_within(place, wolf.at, company_radius)) - 1
    if wolf.heed(air.sniff(wolf.at, @id), companions, @den) { scent.lay(@id, wolf.at) }
    wolf.walk(edit dice)
  }
}
