import ../forest { Forest }

test "however its edges are rounded and frayed, a map gives each patch's middle to its holder" {
  set_time_limit(2m)
  holders = Forest.settled(1).tracks.patches.map(patch => i32(patch.holder() else nobody))
  for cell, holder in holders {
    middle = vec2(F32(cell % 160), F32(cell / 160)) * 3 + 1.5
    expect (middle, region_at(holders, middle).holder) == (middle, holder)
  }
}
