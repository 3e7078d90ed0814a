import shading { Camera2d, vec2 }

test "a pack that's gathering has three howls round its den, and a dashed ring on the mark" {
  var forest = Forest.settled(1)
  while not forest.packs.any(pack => pack.disputes.march?.stage == :gathering) { forest.step() }

  lens = Lens {
    view: Camera2d { top_left: vec2(0, 0), size: vec2(480, 300) },
    pixel: 1,
    farness: 1,
    time: 0,
    lag: 0,
  }

  rings = of_disputes(forest, lens)
  for pack in forest.packs {
    march = pack.disputes.march
    howls = rings.count(ring => ring.at == pack.den and ring.dashes == 0)
    expect howls == (if march?.stage == :gathering { 3 } else { 0 })
    if march is some(under_way) {
      expect rings.any(ring => ring.at == under_way.at and ring.dashes > 0)
    }
  }
}
