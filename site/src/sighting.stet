// The wolf that the viewer is following, and what's on its mind.
import shading { Vec2 }
import ./forest { Forest }
import ./land
import ./meat { WolfId }
import ./roster { PackId }
import ./wolf { Wolf }

// The ways to ask for a wolf.
pub type Wanted = nearest(at: Vec2, reach: F32) | one_of(PackId) | numbered(WolfId)

// `load` is the number of portions that it's carrying.
pub data Sighting { wolf: Wolf, pack: PackId, load: Size }

pub fn find(forest: Forest, wanted: Wanted) -> Sighting? {
  all = forest.packs.flat_map(pack => pack.wolves.map(wolf => Sighting {
    wolf,
    pack: pack.id,
    load: forest.meat.load(wolf.id),
  }))

  match wanted {
    :numbered(id) => all.first_where(seen => seen.wolf.id == id)
    // If the pack is in a dispute, one that's taking part is the one to see.
    :one_of(pack) =>
      all.filter(seen => seen.pack == pack).min_by(seen => seen.wolf.errand is not :gather | :march)
    :nearest(at, reach) => all
      .filter(seen => land.is_within(seen.wolf.at, at, reach))
      .min_by(seen => (seen.wolf.at - at).length())
  }
}

pub fn Sighting.doing(self) -> Text {
  match @wolf.errand {
    :rest => "Resting"
    :roam => "Roaming"
    :chase => "Chasing a deer"
    :feed => "Waiting for its share of a kill"
    :gather => "Answering the howl"
    :march => "Marching with the pack"
    :retreat => "Backing away from a border"
    :go_home if @load > 0 => "Carrying {@load.with_noun("portion", "portions")} home"
    :go_home => "Going home"
  }
}

pub fn Sighting.judgment(self) -> Text {
  if @wolf.verdict == :at_ease { return "It smells no stranger." }
  if @wolf.verdict == :press_on { return "It has the company to press on." }

  party = if @wolf.companions == 0 { "It's alone" } else { "It has too few companions" }
  match @wolf.errand {
    :rest => "{party}, and stays where it is."
    :gather | :go_home => "{party}, but keeps on for its den."
    :retreat | :roam | :chase | :feed | :march => "{party}, and turns back."
  }
}
