import shading { vec2 }

const place = vec2(31.5, 31.5)

fn trample(edit tracks: Tracks, pack: PackId, times: Int) {
  for _ in 0..times {
    tracks.tread(Print { at: place, heading: vec2(1, 0), pack, tick: 0 })
  }
}

test "ground belongs to the pack that treads it, until another treads it out" {
  var tracks = Tracks()
  expect tracks.holder_at(place) is none

  trample(edit tracks, 4, 7)
  trample(edit tracks, 9, 1)
  expect tracks.holder_at(place) == 4 and tracks.holder_at(place + vec2(6, 0)) is none
  expect tracks.holdings()[4] == 5 and tracks.holdings().sum() == 5

  trample(edit tracks, 9, 4)
  expect tracks.holder_at(place) == 9
}

test "snow covers old prints, and frees ground that's no longer walked" {
  var tracks = Tracks()
  trample(edit tracks, 4, 7)
  for seconds in 1..=80 { tracks.snow_over(seconds * second) }
  expect tracks.prints.size == 7

  for seconds in 81..=90 { tracks.snow_over(seconds * second) }
  expect tracks.prints.size == 0 and tracks.holder_at(place) is none
}

test "rain wears the prints that lie under it, and none that's made afterward or elsewhere" {
  var tracks = Tracks()
  trample(edit tracks, 4, 1)
  tracks.tread(Print { at: place + vec2(18, 0), heading: vec2(1, 0), pack: 4, tick: 0 })
  for _ in 0..3 { tracks.rinse(place, 17) }
  trample(edit tracks, 4, 1)

  prints = List.filled_by(3, k => tracks.prints[k])
  expect prints.map(print => tracks.wear[lattice.cell_of(print.at)] - print.wear) == [180, 0, 0]
}
