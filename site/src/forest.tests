fn run_for(edit forest: Forest, seconds: Int) {
  for _ in 0..seconds * second { forest.step() }
}

test "within a minute every pack has a border, and its wolves keep to their own side" {
  var forest = Forest(1)
  run_for(edit forest, 60)
  for pack in forest.packs {
    expect forest.scent.marks.count(mark => mark.pack == pack.id) > 15
  }

  wolves = forest.packs.flat_map(pack => pack.wolves)
  expect wolves.count(wolf => wolf.smell.foreign > 100) * 20 < wolves.size
}

test "deer crowd into the strips between the territories" {
  var forest = Forest.settled(2)
  run_for(edit forest, 20)
  unheld = 1.0 - F64(forest.tracks.holdings().sum()) / F64(forest.tracks.patches.size)
  between = F64(forest.herd.deer.count(deer => forest.tracks.holder_at(deer.at) is none)) / 30_000.0
  expect 0.1 < unheld < 0.35 and between > unheld * 2.5
}

test "packs kill deer, and carry the meat home" {
  var forest = Forest.settled(3)
  run_for(edit forest, 30)
  expect forest.meat.stored.count(portions => portions > 0) > 25
  expect forest.meat.eaten_by_ravens > 0
}
