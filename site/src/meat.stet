// Where every portion of meat is. Other modules can only move meat through these methods.
import shading { Vec2 }
import ./roster { PackId, pack_count }

pub type WolfId = Int

// What's left of a kill. It has lain there for `seconds`, and stays until the ravens have eaten it.
pub data Scraps { at: Vec2, portions: Size, seconds: Int = 0 }

// The ravens take this long over each portion.
const seconds_to_peck = 8

pub type Meat {
  pub readonly killed: Int = 0,
  pub readonly carried: Map<WolfId, Size> = Map(),
  pub readonly stored: List<Size>,
  pub readonly scraps: List<Scraps> = [],
  pub readonly eaten_by_wolves: Int = 0,
  pub readonly eaten_by_ravens: Int = 0,
} where stored.size == pack_count
  // No meat is ever made up or lost.
  claim @killed
    == @carried.values().sum()
      + @stored.sum()
      + @scraps.sum(left => left.portions)
      + @eaten_by_wolves
      + @eaten_by_ravens
  // What's left on the snow is the ravens' alone.
  claim every method except [divide, scavenge] { identical(@scraps, old @scraps) }
  claim every method except [scavenge] { @eaten_by_ravens == old @eaten_by_ravens }

pub fn Meat.new() -> Meat { Meat { stored: List.filled(pack_count, 0) } }

pub fn Meat.load(self, wolf: WolfId) -> Size { @carried.get(wolf) else 0 }

// Returns each wolf's share of a kill, and the remainder. With no wolves there, all of it remains.
pub fn split(portions: Size, wolves: Size) -> (Size, Size) {
  claim result.0 * wolves + result.1 == portions

  // Meat is only left over when there isn't enough to go round again.
  claim wolves == 0 or result.1 < wolves

  if wolves == 0 { (0, portions) } else { (portions / wolves, portions % wolves) }
}

// Gives each wolf of the party an equal share of a kill, and leaves the remainder on the snow.
pub fn Meat.divide(edit self, at: Vec2, portions: Size, party: Set<WolfId>) {
  spec share = split(portions, party.size).0
  spec remainder = split(portions, party.size).1

  claim @killed == old @killed + portions
  claim @stored == old @stored
  claim every wolf: WolfId {
    @load(wolf) == old @load(wolf) + (if party.has(wolf) { share } else { 0 })
  }

  claim identical(
    @scraps,
    if remainder == 0 { old @scraps } else { old @scraps + [Scraps { at, portions: remainder }] },
  )

  (each_gets, left) = split(portions, party.size)
  @killed += portions
  hand_out(edit @carried, party, each_gets)
  if left > 0 { @scraps.push(Scraps { at, portions: left }) }
}

fn hand_out(edit carried: Map<WolfId, Size>, party: Set<WolfId>, share: Size) {
  claim carried.values().sum() == (old carried).values().sum() + share * party.size
  claim every wolf: WolfId {
    (carried.get(wolf) else 0)
      == ((old carried).get(wolf) else 0) + (if party.has(wolf) { share } else { 0 })
  }

  for wolf in party {
    invariant carried.values().sum()
      == (old carried).values().sum() + share * (party.size - _rest.size())
    invariant every other: WolfId {
      (carried.get(other) else 0)
        == ((old carried).get(other) else 0)
          + (if party.has(other) and not _rest.has(other) { share } else { 0 })
    }

    carried.get_or_insert(wolf, 0) += share
  }
}

// Moves all that a wolf carries into a pack's den.
pub fn Meat.deliver(edit self, wolf: WolfId, pack: PackId) {
  claim @load(wolf) == 0 and @stored[pack] == old @stored[pack] + old @load(wolf)
  claim every other: WolfId { other == wolf or @load(other) == old @load(other) }
  claim every other: PackId { other == pack or @stored[other] == old @stored[other] }

  if @carried.swap_remove(wolf) is some(load) { @stored[pack] += load }
}

// Serves a meal from a pack's den. If there's too little for it, this serves none and returns
// false.
pub fn Meat.serve(edit self, pack: PackId, portions: Size) -> Bool {
  claim result == (old @stored[pack] >= portions)
  claim @stored[pack] == old @stored[pack] - (if result { portions } else { 0 })
  claim every other: PackId { other == pack or @stored[other] == old @stored[other] }

  if @stored[pack] < portions { return false }
  @stored[pack] -= portions
  @eaten_by_wolves += portions
  true
}

// Lets a second pass, in which the ravens may finish a portion of each heap of scraps.
pub fn Meat.scavenge(edit self) {
  claim identical(@carried, old @carried) and @stored == old @stored
  claim @killed == old @killed and @eaten_by_wolves == old @eaten_by_wolves

  // No heap moves, or loses more than one portion.
  claim every heap in old @scraps {
    heap.portions <= 1 or any left in @scraps {
      identical(left.at, heap.at) and heap.portions - 1 <= left.portions <= heap.portions
    }
  }

  @eaten_by_ravens += @scraps.sum(left => left.pecked())
  @scraps = @scraps
    .map(left => Scraps {
      ..left,
      portions: left.portions - left.pecked(),
      seconds: left.seconds + 1,
    })
    .filter(left => left.portions > 0)
}

fn Scraps.pecked(self) -> Size {
  if (@seconds + 1) % seconds_to_peck == 0 { min(@portions, 1) } else { 0 }
}
