import shading { vec2 }

test "a new forest has wolves, but no land, meat or disputes" {
  forest = Forest(1)
  report = Report.of(forest)
  expect report.standings[3] == Standing {
    pack: 3,
    name: "Birch",
    wolves: forest.packs[3].wolves.size,
    land: 0.0,
    kills: 0,
    stored: 0,
  }

  expect report.wolves == report.standings.sum(standing => standing.wolves)
  expect report.headlines.is_empty() and report.deer_between == 100
}

expect standing_of(Forest(1).packs[0], 400, Forest(1)).land == 2.5

test "a headline names the rival, and says why the pack is out" {
  march = March { rival: 12, mark: 0, at: vec2(0, 0), is_answer: true }
  expect describe(march) == "smells Fen on its land"
  expect describe(March { ..march, stage: :marching }) == "marches to answer Fen"
  expect describe(March { ..march, is_answer: false }) == "gathers against Fen"
  expect describe(March { ..march, is_answer: false, stage: :marching }) == "pushes at Fen's border"
}
