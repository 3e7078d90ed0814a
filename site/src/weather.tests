import shading { vec2 }

test "rain within four paces of a shower only renews that shower, and any further begins another" {
  var weather = Weather()
  (first, further) = (vec2(100, 100), vec2(104.5, 100))
  weather.rain_on(first)
  weather.step()
  weather.rain_on(vec2(104, 100))
  expect weather.showers == [Shower { at: first, ticks_left: 20 }]

  weather.rain_on(further)
  expect weather.showers.map(shower => shower.at) == [first, further]
}
