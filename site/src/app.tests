// What the page says over the picture: the news, the names and the table of packs.
import shading { direction, vec2 }
import test_tabs { css, in_row, role, wait }
import ./chronicle { Chronicle }
import ./draw/colors
import ./forest { Forest }
import ./helpers/controls { forge }
import ./helpers/looking { is_like, open_paused }
import ./helpers/subjects { open_ground }
import ./land
import ./report { Report }
import ./roster
import ./session

with test_tabs

test "the page counts the wolves, and writes each pack's name under its den" {
  set_time_limit(5m)
  forest = Forest.settled(session.first_seed)
  viewer = open_paused()
  wolves = forest.packs.flat_map(pack => pack.wolves).size
  between = forest.herd.deer.filter(deer => forest.tracks.holder_at(deer.at) is none).size / 300
  expect viewer.tab.texts(css(".census"))
    == ["{wolves} wolves in 40 packs. {between}% of 30,000 deer keep between them."]

  name = viewer.tab.bounding_box(css(".names span", text: "Hemlock"))
  (x, y) = viewer.pixel_of(forest.packs[19].den)
  expect (name.x + name.width / 2.0 - x).abs() < 2.0 and 0.0 < name.y - y < 12.0
}

test "the news folds to its title, which uncovers Drift's den, and opens on the latest headlines" {
  set_time_limit(5m)
  var forest = Forest.settled(session.first_seed)
  viewer = open_paused()
  (tab, drift) = (viewer.tab, vec2(98, 77))
  expect land.is_within(forest.packs[9].den, drift, 1)

  tab.press_in("Fold the news", "enter")
  expect tab.texts(css(".news")) == ["Borders Written in Scent"]

  viewer.run_for(4s)
  tab.press("r")
  viewer.click(drift)
  viewer.draw()
  expect viewer.has_cloud_at(196.0, 154.0)

  at_first = Report.of(forest, Chronicle(forest)).headlines
  for _ in 0..40 { forest.step() }
  headlines = Report.of(forest, Chronicle(forest)).headlines
  tab.press_in("Open the news", "enter")
  expect headlines != at_first
  expect tab.texts(css(".news li")) == headlines.map(headline => headline.text)
}

test "a forged mark brings a headline, and a ring where the pack will march" {
  set_time_limit(5m)
  at = open_ground(Forest.settled(session.first_seed), 20)
  var viewer = open_paused()
  viewer.close_in(at)
  expect not viewer.tab.is_visible("Hollow smells Alder on its land")

  forge(viewer, "Alder", at)
  viewer.run_for(4s)
  viewer.draw()
  expect viewer.tab.is_visible("Hollow smells Alder on its land")

  ring = colors.bright(20).mix(colors.dark(20), 0.6)
  around = List.filled_by(20, k => viewer.color_at(at + direction(F32(k) * 0.314) * 5))
  expect 5 <= around.count(color => is_like(color, ring)) < 20
}

test "fast forward brings a dispute sooner, and a click on its headline follows that pack" {
  set_time_limit(5m)
  var forest = Forest.settled(session.first_seed)
  viewer = open_paused()

  // At the usual speed, this would be only 20 ticks.
  viewer.tab.set_frame_rate(20)
  wait(250ms)
  viewer.tab.click("Fast forward")
  wait(2s)
  viewer.tab.click("Pause")
  wait(1s)
  for _ in 0..80 { forest.step() }
  headlines = Report.of(forest, Chronicle(forest)).headlines
  expect viewer.tab.texts(css(".news li")) == headlines.map(headline => headline.text)
  expect viewer.tab.texts(css(".census"))
    .all(text => text.starts_with("{Report.of(forest, Chronicle(forest)).wolves} wolves"))

  last = headlines.last() else panic("no disputes")
  viewer.tab.click(last.text)
  wait(1s)
  expect viewer.tab.texts(css(".wolf h2")) == ["A wolf of the {roster.name(last.pack)} pack"]
}

test "the table has each pack's figures and the meat's ledger, and a name there follows a wolf" {
  set_time_limit(5m)
  forest = Forest.settled(session.first_seed)
  tab = open_paused().tab
  tab.click("The packs")

  birch = forest.packs[3]
  tenths = forest.tracks.holdings()[3] / 16
  expect tab.texts(in_row("Birch", css("td"))) == [
    "Birch",
    "{birch.wolves.size}",
    "{tenths / 10}.{tenths % 10}%",
    "{birch.hunt.kills}",
    "{forest.meat.stored[3]}",
  ]

  meat = forest.meat
  ledger = [
    meat.carried.values().sum(),
    meat.stored.sum(),
    meat.scraps.sum(left => left.portions),
    meat.eaten_by_wolves,
    meat.eaten_by_ravens,
    meat.killed,
  ]
  expect tab.texts(css(".ledger dd")) == ledger.map(portions => portions.with_commas())

  tab.click("Birch")
  wait(1s)
  expect tab.count(role(:dialog)) == 0
  expect tab.texts(css(".wolf h2")) == ["A wolf of the Birch pack"]
}

test "the opening forest's ledger has each of its six lines" {
  set_time_limit(5m)
  tab = open_paused().tab
  tab.click("The packs")
  expect tab.texts(css(".ledger dd")) == ["110", "198", "64", "46", "0", "418"]
  expect tab.texts(css(".ledger dt")) == [
    "In wolves' jaws",
    "In the dens",
    "Left on the snow",
    "Eaten by wolves",
    "Eaten by ravens",
    "All that has been divided",
  ]
}
