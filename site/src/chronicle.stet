// The clock, and the record of what has happened. It's kept apart from the forest, so that no wolf
// can know anything of it.
import ./entry { Entry }
import ./forest { Forest }
import ./reckoning { Reckoning }

const most_entries = 300

// `now` counts the ticks since the forest opened. The newest entries come first.
pub type Chronicle {
  pub readonly now: Int = 0,
  pub readonly entries: List<Entry> = [],
  reckoning: Reckoning,
}

pub fn Chronicle.new(forest: Forest) -> Chronicle { Chronicle { reckoning: Reckoning(forest) } }

// Call this at the end of each tick.
pub fn Chronicle.record(edit self, forest: Forest) {
  @now += 1
  fresh = @reckoning.step(forest, @now)
  if fresh.is_empty() { return }

  @entries = fresh.sorted_by(entry => entry.pack) + @entries
  @entries.truncate(most_entries)
}
