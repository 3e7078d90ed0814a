// The maps that are kept of who held the forest, for the viewer to look back at.
import shading { Vec2 }
import ./forest { Forest }
import ./land { second }
import ./roster { PackId }

pub const ticks_between_maps = 10 * second

const most_maps = 61

// One map. `time` is in ticks since 0:00. There's a holder for each patch, and a den for each pack.
pub data Survey { time: Int, holders: List<PackId?>, dens: List<Vec2> }

// The oldest map comes first.
pub type Atlas { pub readonly maps: List<Frozen<Survey>> }
  claim 1 <= @maps.size <= 61
  claim every k in 1..@maps.size { @maps[k].time == @maps[k - 1].time + 100 }
  // No map changes once it's made, and none goes but the oldest of 62.
  claim every method {
    identical(@maps, old @maps)
      or identical(
        @maps[..@maps.size - 1],
        (old @maps)[if (old @maps).size == 61 { 1 } else { 0 }..],
      )
  }

fn Survey.of(forest: Forest, now: Int) -> Survey {
  Survey {
    time: now,
    holders: forest.tracks.patches.map(patch => patch.holder()),
    dens: forest.packs.map(pack => pack.den),
  }
}

pub fn Atlas.new(forest: Forest) -> Atlas { Atlas { maps: [Frozen.of(Survey.of(forest, 0))] } }

pub fn Atlas.oldest_time(self) -> Int { @maps[0].time }

pub fn Atlas.newest_time(self) -> Int { @maps[@maps.size - 1].time }

// Call this at the end of each tick.
pub fn Atlas.step(edit self, forest: Forest, now: Int) {
  if now != @newest_time() + ticks_between_maps { return }

  @maps.push(Frozen.of(Survey.of(forest, now)))
  if @maps.size > most_maps { _ = @maps.remove(0) }
}

// The last map from no later than this, or else the oldest.
pub fn Atlas.map_for(self, time: Int) -> Frozen<Survey> {
  claim any map in @maps { identical(map, result) }
  claim result.time <= time or result.time == @maps[0].time
  claim every map in @maps { map.time <= result.time or map.time > time }

  @maps.last_where(map => map.time <= time) else @maps[0]
}
