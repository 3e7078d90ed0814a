// The clock, and the record of what has happened. It's kept apart from the forest, so that no wolf
// can know anything of it.
import ./atlas { Atlas }
import ./entry { Entry }
import ./forest { Forest }
import ./forgeries { Forgeries }
import ./land { second }
import ./reckoning { Reckoning }
import ./scent { Mark }

const most_entries = 300

const ticks_in_the_news = 20 * second

// `now` counts the ticks since the forest opened. The newest entries come first.
pub type Chronicle {
  pub readonly now: Int = 0,
  pub readonly entries: List<Entry> = [],
  pub readonly forgeries: Forgeries = Forgeries(),
  pub readonly atlas: Atlas,
  reckoning: Reckoning,
}

pub fn Chronicle.new(forest: Forest) -> Chronicle {
  Chronicle { atlas: Atlas(forest), reckoning: Reckoning(forest) }
}

pub fn Chronicle.note_forged(edit self, mark: Mark) { @forgeries.add(mark, @now) }

pub fn Chronicle.end_stroke(edit self) { @forgeries.end_stroke(@now) }

// Call this at the end of each tick.
pub fn Chronicle.record(edit self, forest: Forest) {
  @now += 1
  @atlas.step(forest, @now)
  fresh = @reckoning.step(forest, @forgeries, @now) + @forgeries.step(forest, @now)
  if fresh.is_empty() { return }

  @entries = fresh.sorted_by(entry => entry.pack) + @entries
  @entries.truncate(most_entries)
}

// The newest entry about a forgery, for as long as that's news.
pub fn Chronicle.news(self) -> Entry? {
  newest = try @entries.first_where(entry => entry.is_about(:forgeries))
  if @now - newest.time < ticks_in_the_news { newest } else { none }
}
