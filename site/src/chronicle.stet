// The clock, and the record of what has happened. It's kept apart from the forest, so that no wolf
// can know anything of it.
import ./atlas { Atlas }
import ./entry { Entry }
import ./forest { Forest }
import ./forgeries { Forgeries }
import ./land { second }
import ./reckoning { Reckoning }
import ./scent { Mark }

const most_entries = 300

const ticks_in_the_news = 20 * second

// `now` counts the ticks since the forest opened. The newest entries come first.
pub type Chronicle {
  pub readonly now: Int = 0,
  pub readonly entries: List<Entry> = [],
  pub readonly forgeries: Forgeries = Forgeries(),
  pub readonly atlas: Atlas,
  reckoning: Reckoning,
}
  claim @entries.size <= 300 and every entry in @entries { entry.time <= @now }
  claim every k in 1..@entries.size { is_in_order(@entries[k - 1], @entries[k]) }
  // There's a map from within the last ten seconds.
  claim @now >= 0 and @atlas.newest_time() == @now - @now % 100
  // No entry changes once it's written. New ones go on top, and only the oldest go, to make room.
  claim every method {
    any fresh in 0..=@entries.size {
      @entries.size == min(fresh + (old @entries).size, 300)
        and identical(@entries[fresh..], (old @entries)[..@entries.size - fresh])
        and every entry in @entries[..fresh] { entry.time > old @now }
    }
  }
  claim every method except [note_forged, take_back] {
    identical(@forgeries.marks, old @forgeries.marks)
  }

spec fn is_in_order(upper: Entry, lower: Entry) -> Bool {
  upper.time > lower.time or (upper.time == lower.time and upper.pack <= lower.pack)
}

pub fn Chronicle.new(forest: Forest) -> Chronicle {
  Chronicle { atlas: Atlas(forest), reckoning: Reckoning(forest) }
}

pub fn Chronicle.note_forged(edit self, mark: Mark) { @forgeries.add(mark, @now) }

pub fn Chronicle.end_forgery(edit self) { @forgeries.end_newest(@now) }

pub fn Chronicle.has_revocable_forgery(self) -> Bool {
  @forgeries.newest_revocable(@now) is not none
}

pub fn Chronicle.take_back(edit self) -> Int? { @forgeries.take_back(@now) }

// Call this at the end of each tick.
pub fn Chronicle.record(edit self, forest: Forest) {
  claim @now == old @now + 1
  claim Reckoning.step.calls.size == 1 and write.calls.size == 1
  claim before Reckoning.step(_, _, forgeries, now) {
    identical(forgeries, old @forgeries) and now == old @now + 1
  }

  claim before write(_, fresh) {
    last Reckoning.step returned due
      and last Forgeries.step returned ignored
      and identical(fresh, due + ignored)
  }

  @now += 1
  @atlas.step(forest, @now)
  fresh = @reckoning.step(forest, @forgeries, @now) + @forgeries.step(forest, @now)
  write(edit @entries, fresh)
}

fn write(edit entries: List<Entry>, fresh: [Entry]) {
  proved require entries.size <= 300

  // Each fresh entry is written once, unless there are over 300 of them.
  claim entries.size == min(fresh.size + (old entries).size, 300)
  claim if fresh.size <= 300 { is_permutation(entries[..fresh.size], fresh) }

  spec added = min(fresh.size, 300)
  claim identical(entries[added..], (old entries)[..entries.size - added])
  claim every entry in entries[..added] {
    any given in fresh { identical(given, entry) }
  }

  claim every k in 1..added { entries[k - 1].pack <= entries[k].pack }

  if fresh.is_empty() { return }

  entries = fresh.sorted_by(entry => entry.pack) + entries
  entries.truncate(most_entries)
}

// The newest entry about a forgery, for as long as that's news.
pub fn Chronicle.news(self) -> Entry? {
  newest = try @entries.first_where(entry => entry.is_about(:forgeries))
  if @now - newest.time < ticks_in_the_news { newest } else { none }
}

pub spec fn Chronicle.differs_only_in_forgeries(self, other: Chronicle) -> Bool {
  identical(self, Chronicle { ..other, forgeries: @forgeries })
}
