// Helpers that choose something for a test to look at, which nothing else stands in front of.
import shading { Vec2, direction, vec2 }
import ../draw/trees
import ../forest { Forest }
import ../land
import ../pack { Pack }
import ../roster { PackId }
import ../tracks { Print }
import ../wolf { Wolf }

// Whether a place can be brought to the middle of the window, and is clear of trees and dens.
pub fn is_in_the_open(forest: Forest, at: Vec2) -> Bool {
  dens = forest.packs.map(pack => pack.den)
  land.inside(at, 25) == at
    and not dens.any(den => land.is_within(den, at, 6))
    and not trees.plant(dens).any(tree => land.is_within(tree.at - vec2(0, 2), at, 6))
}

// Whether a place is in the open, with no deer and at most this many wolves to stand in front of
// it.
pub fn is_in_view(forest: Forest, at: Vec2, wolves: Int = 0) -> Bool {
  is_in_the_open(forest, at)
    and forest.packs.sum(pack => pack.wolves.count(wolf => land.is_within(wolf.at, at, 5)))
      <= wolves
    and not forest.herd.deer.any(deer => land.is_within(deer.at, at, 3))
}

// Whether a wolf is inland, and no other stands in front of it.
pub fn is_in_front(forest: Forest, wolf: Wolf) -> Bool {
  is_in_the_open(forest, wolf.at)
    and not forest.packs.any(
      pack => pack.wolves.any(
        other => other.at.y > wolf.at.y and land.is_within(other.at, wolf.at, 4.5)
      )
    )
}

// A place that's well inside a pack's land, with nothing standing on it.
pub fn open_ground(forest: Forest, pack: PackId) -> Vec2 {
  places = List.filled_by(
    60,
    k => (forest.packs[pack].den + direction(F32(k) * 2.4) * (9 + F32(k) * 0.1)).map(shading.round),
  )
  places.first_where(at => forest.tracks.holder_at(at) == pack and is_in_view(forest, at))
    else panic("no open ground")
}

// The five newest pawprints within three paces of a place.
pub fn prints_near(forest: Forest, at: Vec2) -> List<Print> {
  prints = forest.tracks.prints
  newest_first = List.filled_by(prints.size, k => prints[prints.size - 1 - k])
  newest_first.filter(print => land.is_within(print.at, at, 3))[..5]
}

// A pack whose den has trees cleared round it, and moves if a mark is forged eleven paces east.
pub fn den_in_a_grove(forest: Forest) -> Pack {
  uncleared = trees.plant([]).size
  forest.packs.first_where(pack => {
    if land.inside(pack.den, 70) != pack.den { return false }
    if trees.plant([pack.den]).size > uncleared - 5 { return false }

    var forged = copy forest
    at = pack.den.map(shading.round) + vec2(11, 0)
    forged.forge(forest.rival_at(at), at)
    for _ in 0..10 * land.second { forged.step() }
    forged.packs[pack.id].den != pack.den
  }) else panic("no such den")
}
