// Follows each dispute from its first howl to its entry, and counts who gained ground by it.
import ./dispute { March }
import ./entry { Entry, Patches, ground_radius }
import ./forest { Forest }
import ./forgeries { Forgeries }
import ./land { second }
import ./roster { PackId, pack_count }
import ./tracks { Tracks }

// The ground is counted again this long after a dispute has ended.
const ticks_to_wait = 10 * second

// `march` and `held` are as they were when it began.
data Dispute { pack: PackId, march: March, is_forged: Bool, began: Int, held: Patches }

data Ended { dispute: Dispute, due: Int }

// `under_way` has a place for each pack.
pub type Reckoning { under_way: List<Dispute?>, ended: List<Ended> = [] }

// A dispute that's already under way is counted at 0:00.
pub fn Reckoning.new(forest: Forest) -> Reckoning {
  var reckoning = Reckoning { under_way: List.filled(pack_count, none) }
  reckoning.watch(forest, Forgeries(), 0)
  reckoning
}

// Call this at the end of each tick. Returns the entries that are due.
pub fn Reckoning.step(edit self, forest: Forest, forgeries: Forgeries, now: Int) -> List<Entry> {
  due = @ended.filter(ended => ended.due <= now)
  @ended.retain(ended => ended.due > now)
  @watch(forest, forgeries, now)
  due.map(ended => ended.dispute.entry(forest.tracks, now))
}

fn Reckoning.watch(edit self, forest: Forest, forgeries: Forgeries, now: Int) {
  for pack in forest.packs {
    goes_on = pack.disputes.march is some(march) and not march.is_new()
    if not goes_on and @under_way[pack.id].take() is some(dispute) {
      @ended.push(Ended { dispute, due: now + ticks_to_wait })
    }

    if pack.disputes.march is some(march) and @under_way[pack.id] is none {
      held = count_ground(pack.id, march, forest.tracks)
      is_forged = forgeries.have_caused(march)
      @under_way[pack.id] = Dispute { pack: pack.id, march, is_forged, began: now, held }
    }
  }
}

fn count_ground(pack: PackId, march: March, tracks: Tracks) -> Patches {
  Patches {
    pack: tracks.holding_near(pack, march.at, ground_radius),
    rival: tracks.holding_near(march.rival, march.at, ground_radius),
  }
}

fn Dispute.entry(self, tracks: Tracks, now: Int) -> Entry {
  change = count_ground(@pack, @march, tracks).since(@held)
  Entry {
    time: now,
    began: @began,
    pack: @pack,
    mark: @march.mark,
    at: @march.at,
    event: :dispute(@march.rival, change, @is_forged),
  }
}
