import shading { vec2 }
import ./helpers/kept { opening }
import ./helpers/landmarks { fell, trespass }

test "a new forest has wolves, but no land, meat or disputes" {
  forest = Forest(1)
  report = Report.of(forest, Chronicle(forest))
  expect report.standings[3] == Standing {
    pack: 3,
    name: "Birch",
    wolves: forest.packs[3].wolves.size,
    land: 0.0,
    kills: 0,
    stored: 0,
  }

  expect report.wolves == report.standings.sum(standing => standing.wolves)
  expect report.headlines.is_empty() and report.deer_between == 100
}

expect standing_of(Forest(1).packs[0], 400, Forest(1)).land == 2.5

test "a headline names the rival, and says why the pack is out" {
  march = March { rival: 12, mark: 0, at: vec2(0, 0), is_answer: true }
  expect describe(march) == "smells Fen on its land"
  expect describe(March { ..march, stage: :marching }) == "marches to answer Fen"
  expect describe(March { ..march, is_answer: false }) == "gathers against Fen"
  expect describe(March { ..march, is_answer: false, stage: :marching }) == "pushes at Fen's border"
}

test "a forgery's headline comes first, and its entry is news for twenty seconds" {
  set_time_limit(2m)
  var kept = opening()
  kept.click(fell, trespass)
  kept.tick()
  headlines = Report.of(kept.forest, kept.chronicle).headlines
  expect headlines[0] == Headline { pack: 12, text: "Fen smells Fell on its land", is_forged: true }

  others = headlines[1..].map(headline => headline.pack)
  expect others[0] < 12 and others == others.sorted()
  expect not headlines[1..].any(headline => headline.is_forged)

  var shown = List<Int>()
  while kept.chronicle.now < 450 {
    kept.tick()
    news = kept.chronicle.news() else continue
    expect news.text() == "Fen got the better of Fell"
    shown.push(kept.chronicle.now - news.time)
  }

  expect shown == List.filled_by(200, k => k)
}
