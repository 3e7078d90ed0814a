// The showers that the viewer calls down.
import shading { Vec2 }
import ./land { second }

pub const shower_radius = 17

// A shower outlasts the freshest mark under it.
pub const shower_ticks = 2 * second

pub data Shower { at: Vec2, ticks_left: Int }

pub type Weather { pub readonly showers: List<Shower> = [] }

pub fn Weather.new() -> Weather { Weather {} }

// If it's raining there already, that shower goes on for longer, so that they can't pile up.
pub fn Weather.rain_on(edit self, at: Vec2) {
  if @showers.find_where(shower => land.is_within(shower.at, at, 4)) is some(k) {
    @showers[k].ticks_left = shower_ticks
  } else {
    @showers.push(Shower { at, ticks_left: shower_ticks })
  }
}

pub fn Weather.is_wet(self, at: Vec2) -> Bool {
  @showers.any(shower => land.is_within(shower.at, at, shower_radius))
}

pub fn Weather.step(edit self) {
  for edit shower in @showers { shower.ticks_left -= 1 }
  @showers.retain(shower => shower.ticks_left > 0)
}
