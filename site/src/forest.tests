fn run_for(edit forest: Forest, seconds: Int) {
  for _ in 0..seconds * second { forest.step() }
}

test "within a minute every pack has a border, and its wolves keep to their own side" {
  var forest = Forest(1)
  run_for(edit forest, 60)
  for pack in forest.packs {
    expect forest.scent.marks.count(mark => mark.pack == pack.id) > 15
  }

  wolves = forest.packs.flat_map(pack => pack.wolves)
  expect wolves.count(wolf => wolf.smell.foreign > 100) * 20 < wolves.size
}
