// Which old map the viewer is looking at, if any.
import ./atlas { Atlas, Survey }

// This is none until the forest has opened.
pub var atlas: Atlas? = none

var time: Int? = none

pub live is_open = @time is not none

pub live map: Frozen<Survey>? = if (@atlas, @time) is (some(atlas), some(time)) {
  atlas.map_for(time)
} else {
  none
}

// Call this at each frame.
pub fn keep(atlas: Atlas) {
  if @atlas?.newest_time() != atlas.newest_time() { @atlas = atlas }
}

pub fn forget() { (@atlas, @time) = (none, none) }

// Opens the last map from no later than this, or else the oldest.
pub fn turn_to(time: Int) { @time = time }

pub fn close() { @time = none }
