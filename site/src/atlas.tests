import shading { vec2 }
import ./helpers/kept { opening }
import ./tracks { lattice }

test "by 1:05 there are seven maps, each of the land and the dens as they were at its time" {
  set_time_limit(2m)
  var kept = opening(), forests = List<Forest>()
  for seconds in 0..=60 by 10 {
    kept.run_to(0, seconds)
    forests.push(kept.forest)
  }

  kept.run_to(1, 5)
  maps = kept.chronicle.atlas.maps
  expect maps.map(map => map.time) == [0, 100, 200, 300, 400, 500, 600]
  for k, forest in forests {
    expect maps[k].dens == forest.packs.map(pack => pack.den)
    expect List.filled_by(40, pack => maps[k].holders.count(holder => holder == pack))
      == forest.tracks.holdings()
  }

  (cell, hollow, rime) = (lattice.cell_of(vec2(262.5, 193.5)), 20, 28)
  expect maps[0].holders[cell] == hollow and maps[6].holders[cell] == rime

  entry = kept.chronicle.entries.first_where(it => it.text() == "Spruce got the better of Raven")
    else panic("no such entry")
  expect entry.time / 10 == 36 and entry.began / 10 == 13
  expect land.is_within(entry.at, vec2(132, 247), 1)
  expect [entry.began, 99, 100, 650].map(time => kept.chronicle.atlas.map_for(time).time)
    == [100, 0, 100, 600]
}

test "the newest 61 maps and 300 entries are kept, and an entry can outlast its map" {
  set_time_limit(15m)
  var kept = opening()
  kept.run_to(10, 5)
  expect kept.chronicle.atlas.oldest_time() == 0

  kept.run_to(10, 15)
  first = kept.chronicle.entries.last() else panic("no entries")
  expect first.text() == "Crag and Alder drew" and kept.chronicle.atlas.oldest_time() == 100
  expect kept.chronicle.atlas.map_for(first.began).time == 100

  kept.run_to(20, 0)
  expect kept.chronicle.atlas.maps.map(map => map.time) == List.filled_by(61, k => 6000 + k * 100)
  expect kept.chronicle.entries.size == 300
}
