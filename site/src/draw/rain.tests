import ../weather { Weather }

// The places are few, so that showers overlap and are renewed.
type Spot = Int where 0 <= it < 8
type Event = rain(Spot, Spot) | tick | frame

test "whenever the frames come, the map has each place's thickest cloud" (events: List<Event>) {
  set_time_limit(5m)
  var weather = Weather(), overcast = Overcast {}, now = 0
  for event in events + [:frame] {
    match event {
      :rain(x, y) => weather.rain_on(vec2(F32(x), F32(y)) * 3)
      :tick => {
        for _ in 0..5 { weather.step() }
        now += 5
      }
      :frame => overcast.update(weather.showers, now)
    }
  }

  lattice.around(Vec2.zero(), 45, (cell, middle) => {
    var thickest: F32 = 0
    for shower in weather.showers {
      inside = smoothstep(20, 13, (middle - shower.at).length())
      thickest = max(thickest, inside * smoothstep(0, 12, F32(shower.ticks_left)))
    }

    expect (overcast.cells[cell].x - thickest).abs() < 0.001
  })
}
