// Follows each dispute from its first howl to its entry, and counts who gained ground by it.
import ./dispute { March, is_same_dispute }
import ./entry { Entry, Patches, ground_radius }
import ./forest { Forest, do_marches_follow }
import ./forgeries { Forgeries }
import ./land { second }
import ./pack { Pack }
import ./roster { PackId, pack_count }
import ./tracks { Tracks }

// The ground is counted again this long after a dispute has ended.
const ticks_to_wait = 10 * second

// `march` and `held` are as they were when it began.
data Dispute { pack: PackId, march: March, is_forged: Bool, began: Int, held: Patches }

// `time` is the tick in which its headline went.
data Ended { dispute: Dispute, time: Int }

// `under_way` has a place for each pack.
pub type Reckoning { under_way: List<Dispute?>, ended: List<Ended> = [] }
  claim @under_way.size == pack_count

// Whether the disputes that are being followed are just those that have headlines.
spec fn Reckoning.is_following(self, forest: Forest) -> Bool {
  every pack in forest.packs {
    match (pack.disputes.march, @under_way[pack.id]) {
      (some(march), some(dispute)) =>
        dispute.pack == pack.id and is_same_dispute(dispute.march, march)
      (none, none) => true
      else => false
    }
  }
}

spec fn goes_on(pack: Pack) -> Bool { pack.disputes.march is some(march) and not march.is_new() }

// A dispute that goes on is left as it was. Any other is taken up now, with its ground as it is,
// and it's the forger's doing just if it answers a forged mark.
spec fn is_taken_up(
  was: Dispute?,
  dispute: Dispute?,
  pack: Pack,
  tracks: Tracks,
  forged: Set<Int>,
  now: Int,
) -> Bool {
  march = pack.disputes.march else return dispute is none
  if goes_on(pack) and was is not none { return identical(dispute, was) }

  dispute is some(begun)
    and begun.pack == pack.id
    and identical(begun.march, march)
    and begun.began == now
    and begun.held == count_ground(pack.id, march, tracks)
    and begun.is_forged == (march.is_answer and forged.has(march.mark))
}

// Each dispute that has just ended, once.
spec fn just_ended(under_way: [Dispute?], packs: [Pack], now: Int) -> [Ended] {
  packs.flat_map(pack => if not goes_on(pack) and under_way[pack.id] is some(dispute) {
    [Ended { dispute, time: now }]
  } else {
    []
  })
}

// A dispute that's already under way is counted at 0:00.
pub fn Reckoning.new(forest: Forest) -> Reckoning {
  claim result.is_following(forest) and result.ended.is_empty()
  claim every pack in forest.packs {
    is_taken_up(none, result.under_way[pack.id], pack, forest.tracks, Set(), 0)
  }

  var reckoning = Reckoning { under_way: List.filled(pack_count, none) }
  reckoning.watch(forest, Forgeries(), 0)
  reckoning
}

// Call this at the end of each tick. Returns the entries that are due.
pub fn Reckoning.step(edit self, forest: Forest, forgeries: Forgeries, now: Int) -> List<Entry> {
  // A dispute that has ended either gets its entry now, or goes on waiting for it.
  claim identical(
    result,
    (old @ended).filter(it => now - it.time >= 100).map(it => it.dispute.entry(forest.tracks, now)),
  )
  claim identical(
    @ended,
    (old @ended).filter(it => now - it.time < 100) + just_ended(old @under_way, forest.packs, now),
  )
  claim every pack in forest.packs {
    is_taken_up(
      (old @under_way)[pack.id],
      @under_way[pack.id],
      pack,
      forest.tracks,
      forgeries.marks,
      now,
    )
  }

  // However the forest has moved in the tick, no dispute is missed, or mistaken for another.
  claim every before: Forest {
    not (old self).is_following(before)
      or not do_marches_follow(before.packs, forest.packs)
      or @is_following(forest)
  }

  claim every entry in result { entry.time == now }

  due = @ended.filter(ended => now - ended.time >= ticks_to_wait)
  @ended.retain(ended => now - ended.time < ticks_to_wait)
  @watch(forest, forgeries, now)
  due.map(ended => ended.dispute.entry(forest.tracks, now))
}

fn Reckoning.watch(edit self, forest: Forest, forgeries: Forgeries, now: Int) {
  for done, pack in forest.packs {
    invariant identical(@ended, old @ended + just_ended(old @under_way, forest.packs[..done], now))
    invariant every k in done..pack_count { identical(@under_way[k], (old @under_way)[k]) }
    invariant every k in 0..done {
      is_taken_up(
        (old @under_way)[k],
        @under_way[k],
        forest.packs[k],
        forest.tracks,
        forgeries.marks,
        now,
      )
    }

    is_over = pack.disputes.march is not some(march) or march.is_new()
    if is_over and @under_way[pack.id].take() is some(dispute) {
      @ended.push(Ended { dispute, time: now })
    }

    if pack.disputes.march is some(march) and @under_way[pack.id] is none {
      held = count_ground(pack.id, march, forest.tracks)
      is_forged = forgeries.have_caused(march)
      @under_way[pack.id] = Dispute { pack: pack.id, march, is_forged, began: now, held }
    }
  }
}

fn count_ground(pack: PackId, march: March, tracks: Tracks) -> Patches {
  Patches {
    pack: tracks.holding_near(pack, march.at, ground_radius),
    rival: tracks.holding_near(march.rival, march.at, ground_radius),
  }
}

fn Dispute.entry(self, tracks: Tracks, now: Int) -> Entry {
  claim result.time == now and result.began == @began and result.pack == @pack
  claim result.event is :dispute(rival, _, is_forged)
    and rival == @march.rival
    and is_forged == @is_forged

  change = count_ground(@pack, @march, tracks).since(@held)
  Entry {
    time: now,
    began: @began,
    pack: @pack,
    mark: @march.mark,
    at: @march.at,
    event: :dispute(@march.rival, change, @is_forged),
  }
}
