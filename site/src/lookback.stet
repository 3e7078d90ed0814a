// Which old map the viewer is looking at, if any.
import ./atlas { Atlas, Survey }
import ./entry { Entry }
import ./land

// This is none until the forest has opened.
pub var atlas: Atlas? = none

// The entry that the viewer came by, whose ground is ringed.
pub var entry: Entry? = none

var time: Int? = none

pub live is_open = @time is not none

pub live map: Frozen<Survey>? = if (@atlas, @time) is (some(atlas), some(time)) {
  atlas.map_for(time)
} else {
  none
}

// The view can't go beyond the forest's edge, so the panel makes way for a ring in the south.
pub live is_panel_on_top = @entry is some(entry) and entry.at.y > land.size.y * 2 / 3

// Call this at each frame.
pub fn keep(atlas: Atlas) {
  if @atlas?.newest_time() != atlas.newest_time() { @atlas = atlas }
}

pub fn forget() { (@atlas, @time, @entry) = (none, none, none) }

// Opens the map for when an entry's event began, or without one the newest.
pub fn open(entry: Entry?) {
  (@time, @entry) = (entry?.began else @atlas?.newest_time(), entry)
}

pub fn turn_to(time: Int) { @time = time }

pub fn close() { (@time, @entry) = (none, none) }
