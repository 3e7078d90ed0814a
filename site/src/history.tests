// The chronicle and the old maps, as the page shows them.
import shading { Vec2, direction, vec2 }
import test_tabs { becomes_true, css, role, wait }
import ./helpers/kept { opening }
import ./draw/dens
import ./draw/old_map
import ./draw/rings
import ./draw/trees
import ./forest { Forest }
import ./land
import ./helpers/controls {
  clock, entries, entries_on_forgeries, first_headline, forge, map_title, pressed, take_forge,
}
import ./helpers/landmarks { fen_home, fens_answer, first_entries, no_answer, trespass }
import ./helpers/looking { Viewer, canvas, is_like, lightness, open_paused }
import ./roster
import ./helpers/subjects { den_in_a_grove }

with test_tabs

const slider = "Time of the map"

test "a forgery's headline comes first and says so, and how it came out is news for a while" {
  set_time_limit(5m)
  viewer = open_paused()
  (tab, latest) = (viewer.tab, css(".latest .entry"))
  forge(viewer, "Fell", trespass)
  viewer.run_for(500ms)
  wait(500ms)
  expect tab.texts(css(".news li:first-child")) == ["Fen smells Fell on its land Your forgery"]
  expect tab.count(css(".forged")) == 1 and tab.count(latest) == 0

  viewer.run_for(37500ms)
  expect tab.texts(latest) == [fens_answer]

  viewer.run_for(2s)
  expect tab.count(latest) == 0
}

test "the chronicle lists its entries from the newest, can be narrowed, and says when it's empty" {
  set_time_limit(5m)
  viewer = open_paused()
  (tab, empty) = (viewer.tab, css(".chronicle .empty"))
  expect tab.texts(clock) == ["0:00"]

  viewer.run_for(10s)
  tab.click("The chronicle")
  expect tab.texts(clock) == ["0:10"] and tab.count(entries) == 0
  expect tab.texts(empty) == ["Nothing has been written yet."]

  tab.click("Close")
  viewer.run_for(10s)
  tab.press("c")
  expect tab.texts(entries) == first_entries and tab.count(empty) == 0

  tab.type("Show", "Reed")
  expect tab.texts(entries) == [first_entries[1], first_entries[3]]

  tab.type("Show", "Yew")
  expect tab.texts(empty) == ["No entry names Yew."]

  tab.type("Show", "My forgeries")
  expect tab.count(entries) == 0 and tab.texts(empty) == ["No entry is about a forgery of yours."]
}

test "a forgery that no pack answers is written up, though the GPU is lost, but not after starting over" {
  set_time_limit(5m)
  starts_over = each(false, true)
  viewer = open_paused()
  tab = viewer.tab
  forge(viewer, "Fen", fen_home)
  viewer.run_for(20s)
  if starts_over { tab.click("Start over on fresh snow") } else { tab.lose_gpu(missing_for: 1s) }
  wait(4s)
  expect tab.texts(clock) == [if starts_over { "0:00" } else { "0:20" }]

  tab.press("b")
  expect tab.texts(css(".timeline .span span"))
    == ["0:00", if starts_over { "0:00" } else { "0:20" }]

  tab.press("escape")
  tab.press("c")
  expect tab.count(entries) == (if starts_over { 0 } else { 6 })

  tab.click("Close")
  viewer.run_for(35s)
  tab.press("c")
  if starts_over {
    expect tab.count(entries) == 0
    return
  }

  for topic in ["My forgeries", "Fen"] {
    tab.type("Show", topic)
    expect tab.texts(entries).filter(text => text.contains("forgery")) == [no_answer]
  }
}

test "looking back opens the newest map, and the slider goes through who held a place before" {
  set_time_limit(10m)
  var viewer = open_paused()
  (tab, place) = (viewer.tab, vec2(262.5, 193.5))
  viewer.run_for(65s)
  tab.click("Look back")
  expect tab.texts(map_title) == ["The forest at 1:00"] and tab.is_focused(slider)

  // Rime is pink, and Hollow is a greenish blue.
  viewer.close_in(place)
  rime = viewer.color_at(place)
  expect rime.r > rime.g + 15 and rime.b > rime.g + 10

  tab.set_gpu_drawing(false)
  for time in ["0:50", "0:40", "0:30", "0:20", "0:10", "0:00", "0:00"] {
    tab.press_in(slider, "left")
    expect tab.texts(map_title) == ["The forest at {time}"]
  }

  viewer.draw()
  hollow = viewer.color_at(place)
  expect hollow.g > hollow.r + 15 and hollow.b > hollow.r + 15

  // Going west from there, one thin line is crossed where Rime's land ends today.
  var kept = opening(), edge = copy place
  kept.run_to(1, 5)
  while kept.forest.tracks.holder_at(edge) == 28 { edge.x -= 3 }
  inked = List
    .filled_by(28 * 3, k => viewer.color_at(edge + vec2(F32(k) / 28, 0)))
    .count(color => is_like(color, old_map.ink(28)))
  expect 2 <= inked <= 12

  tab.set_gpu_drawing(false)
  tab.click("Back to now")
  wait(1s)
  expect tab.count(map_title) == 0 and tab.is_focused(canvas) and tab.texts(clock) == ["1:05"]
  expect tab.attribute("Pause", "aria-pressed") == "true"
}

fn is_far_from_borders(forest: Forest, at: Vec2) -> Bool {
  around = List.filled_by(9, k => at + vec2(F32(k % 3), F32(k / 3)) * 3 - 3)
  land.inside(at, 1) == at
    and around.all(near => forest.tracks.holder_at(near) == forest.tracks.holder_at(at))
}

test "an old map has a den and its name where they were, by daylight, and no animals, marks or rain" {
  set_time_limit(10m)
  forest = opening().forest
  (pack, old_dens) = (den_in_a_grove(forest), forest.packs.map(it => it.den))
  forged = pack.den.map(shading.round) + vec2(11, 0)
  var viewer = open_paused()
  (tab, name) = (viewer.tab, css(".names span", text: roster.name(pack.id)))
  old_site = tab.bounding_box(name)
  forge(viewer, "Alder", forged)
  tab.press_in(canvas, "s")
  wait(90s)
  tab.press("p")
  tab.press("r")
  viewer.click(vec2(300, 100))
  wait(500ms)
  expect tab.bounding_box(name) != old_site and tab.count(css(".names.night")) == 1

  tab.press("b")
  tab.press("home")
  viewer.draw()
  expect tab.bounding_box(name) == old_site and tab.count(css(".names.night")) == 0

  // Those 360 frames ran three ticks each.
  var kept = opening()
  kept.click(0, forged)
  kept.run_to(1, 48)
  today = kept.forest
  scenery = trees.plant(old_dens).map(tree => tree.at) + old_dens
  subjects: List<List<Vec2>> = [
    today.herd.deer[..400].map(deer => deer.at - vec2(0, 0.69)),
    today.packs.map(it => it.wolves[0].at - vec2(0, 1.22)),
    today.scent.marks[..400].map(mark => mark.at),
    List.filled_by(25, k => vec2(290, 90) + vec2(F32(k % 5), F32(k / 5)) * 5),
  ]
  for places in subjects {
    bare = places.filter(
      at => is_far_from_borders(today, at) and not scenery.any(it => land.is_within(it, at, 8))
    )
    expect bare.size >= 3 and bare.all(at => lightness(viewer.color_at(at)) > 175)
  }

  viewer.close_in(pack.den)
  expect is_like(viewer.color_at(pack.den - vec2(0.2, 0.5)), dens.darkness)
}

test "while the viewer looks back nothing can touch the forest, and then it goes on as it was" {
  set_time_limit(10m)
  tool = each("Rain", "Forge")
  viewer = open_paused()
  (tab, at) = (viewer.tab, trespass)
  tab.click(tool)
  tab.click("Pause")
  wait(5s)
  tab.press("b")
  viewer.click(at)
  viewer.sweep([at, at + vec2(20, 0)])
  tab.pointer_up()
  for key in ["enter", "r", "enter", "f", "enter", "l", "enter", "p", "s", "t"] {
    tab.press_in(canvas, key)
    wait(250ms)
  }

  wait(1m)
  expect tab.texts(css(".legend")) == ["The thin lines are today's borders, at 0:05."]
  expect tab.count(css(".wolf")) == 0 and not tab.is_visible("Fold the news")

  tab.press("escape")
  expect tab.texts(pressed) == [tool] and tab.is_visible("Fold the news")

  // Its hint would have gone if the tool had ever been used.
  wait(15s)
  expect tab.texts(clock) == ["0:20"] and tab.count(css(".hint p")) == 1

  tab.press("c")
  expect tab.texts(entries) == first_entries
}

test "looking back lets go of a wolf and of a stroke, and a hurrying forest hurries again after" {
  set_time_limit(5m)
  viewer = open_paused()
  tab = viewer.tab
  tab.press_in(first_headline, "enter")
  wait(500ms)
  expect tab.count(css(".wolf")) == 1

  tab.click("Look back")
  wait(500ms)
  expect tab.count(css(".wolf")) == 0

  tab.press("escape")
  tab.press("f")
  tab.point_at(canvas, 400.0, 300.0)
  tab.pointer_down()
  tab.press("s")
  wait(250ms)
  tab.press("b")
  tab.point_at(canvas, 900.0, 300.0)
  wait(1s)
  tab.press("escape")
  expect tab.attribute("Fast forward", "aria-pressed") == "true"

  // Three ticks a frame come to 36 seconds. The pointer is still down, so a stroke that had gone on
  // would have a row of marks to be answered, and no end.
  wait(30s)
  tab.press("c")
  tab.type("Show", "My forgeries")
  expect tab.texts(clock) == ["0:36"] and tab.count(entries) == 1
}

// The view as it is now, worked out from where two dens of the shown map have their names.
fn view_of(viewer: Viewer, dens_then: [Vec2]) -> Viewer {
  [west, east] = [0, 7].map(
    pack => viewer.tab.bounding_box(css(".names span", text: roster.name(pack)))
  ) else panic("no names")
  (west_x, east_x) = (F32(west.x + west.width / 2.0), F32(east.x + east.width / 2.0))
  scale = (east_x - west_x) / (dens_then[7].x - dens_then[0].x)
  Viewer {
    ..viewer,
    scale,
    middle: dens_then[0] + (vec2(480, 300) - vec2(west_x, F32(west.y) - 6.6)) / scale,
  }
}

test "choosing an entry by the keyboard opens the map from before it began, with its ground ringed" {
  set_time_limit(10m)
  var kept = opening()
  kept.run_to(1, 5)
  words = "Spruce got the better of Raven"
  entry = kept.chronicle.entries.first_where(it => it.text() == words) else panic("no entry")
  viewer = open_paused()
  tab = viewer.tab
  viewer.run_for(65s)
  for _ in 0..5 { tab.press_in(canvas, "+") }
  tab.press("c")
  tab.type("Show", "Spruce")
  tab.focus("Show")
  for other in kept.chronicle.entries.filter(it => it.is_about(:pack(34))) {
    tab.press("tab")
    if other == entry { break }
  }

  tab.press("enter")
  viewer.draw()
  expect tab.count(role(:dialog)) == 0 and tab.is_focused(slider)
  expect tab.texts(map_title) == ["The forest at 0:10"]
  expect tab.texts(css(".timeline .entry")).all(text => text.starts_with("0:36 {words}"))

  seen = view_of(viewer, kept.chronicle.atlas.maps[1].dens)
  panel = tab.bounding_box(css(".timeline"))
  ring = List.filled_by(12, k => entry.at + direction(F32(k) * 0.5236) * 20)
  expect ring.all(at => is_like(seen.color_at(at), rings.ground_color))
  expect ring.all(at => seen.pixel_of(at).1 > panel.y + panel.height)

  // The key for looking back opens the newest map, which has no ring.
  tab.press("b")
  viewer.draw()
  expect tab.texts(map_title) == ["The forest at 1:00"]
  expect not ring.any(at => is_like(seen.color_at(at), rings.ground_color))
}

test "on a phone, a finger reads the chronicle, looks back at a forgery and moves the map" {
  set_time_limit(10m)
  viewer = open_paused()
  (tab, name) = (viewer.tab, css(".names span", text: "Fen"))
  viewer.run_for(12s)
  forge(viewer, "Fen", fen_home)
  viewer.run_for(31s)
  tab.resize(390, 800)
  wait(500ms)
  expect not tab.bounding_box(css(".clock-bar")).overlaps(tab.bounding_box(css(".toolbar")))

  tab.tap("The chronicle")
  tab.type("Show", "My forgeries")
  tab.tap(css(".chronicle .choice"))
  wait(500ms)
  panel = tab.bounding_box(css(".timeline"))
  expect tab.texts(map_title) == ["The forest at 0:10"]
  expect panel.x >= 0.0 and panel.x + panel.width <= 390.0 and panel.y >= 800.0 - 170.0

  // Forge is still in hand, but one finger moves the map.
  before = tab.bounding_box(name)
  tab.finger_down(canvas, 200.0, 300.0)
  tab.finger_move(canvas, 150.0, 300.0)
  tab.finger_up()
  expect (tab.bounding_box(name).x - before.x + 50.0).abs() < 1.0

  tab.tap("Back to now")
  tab.tap(css(".latest .choice"))
  expect tab.texts(css(".timeline .entry")) == ["0:42 No pack answered your forgery in Fen's scent"]

  // Escape closes the help before it leaves the map.
  tab.tap("How the forest works")
  expect tab.has_text(css(".help"), "The chronicle says how each dispute came out")

  tab.press("escape")
  expect tab.count(role(:dialog)) == 0 and tab.count(map_title) == 1
}

test "the keys move and zoom an old map, and starting over takes an entry from the news at once" {
  set_time_limit(5m)
  viewer = open_paused()
  (tab, name) = (viewer.tab, css(".names span", text: "Hollow"))
  forge(viewer, "Fell", trespass)
  viewer.run_for(20s)
  tab.press("b")
  for _ in 0..10 {
    if not tab.is_focused(canvas) { tab.press("shift+tab") }
  }

  tab.press("+")
  before = tab.bounding_box(name)
  tab.press("right")
  expect (before.x - tab.bounding_box(name).x - 96.0).abs() < 1.0

  tab.press("escape")
  tab.set_frame_rate(50)
  wait(260ms)
  expect tab.count(css(".latest .choice")) == 1

  tab.click("Start over on fresh snow")
  wait(25ms)
  expect tab.count(css(".latest .choice")) == 0 and tab.texts(clock) == ["0:00"]
}

test "a forgery in the nearest rival's scent makes the news, which leads to the map from before it" {
  set_time_limit(5m)
  viewer = open_paused()
  tab = viewer.tab
  tab.click("Forge")
  viewer.click(trespass)
  viewer.run_for(20s)
  expect tab.texts(css(".latest .entry"))
    == ["0:19 Fen got the better of Bracken Fen +126 Bracken 0 Your forgery"]

  tab.click(css(".latest .choice"))
  expect tab.texts(map_title) == ["The forest at 0:00"]
}

test "README.md's example runs as shown, whether the viewer is quick to pause or slow" {
  set_time_limit(10m)
  viewer = open_paused()
  (tab, headline) = (viewer.tab, "Juniper smells Larch on its land Your forgery")
  viewer.run_for(each(2s, 10s, 20s))
  tab.click("Forge")
  name = tab.bounding_box(css(".names span", text: "Juniper"))
  tab.point_at(canvas, name.x + name.width / 2.0, name.y + name.height / 2.0)
  tab.pointer_down()
  tab.pointer_up()
  tab.click("Pause")
  expect becomes_true(3s, () => tab.texts(first_headline) == [headline])
  expect becomes_true(30s, () => tab.count(css(".latest .entry")) == 1)

  news = tab.texts(css(".latest .entry"))
  expect ["Juniper", "Larch", "Your forgery"].all(words => news[0].contains(words))

  tab.click(css(".latest .choice"))
  expect tab.texts(css(".timeline .entry")) == news

  tab.click("Back to now")
  expect entries_on_forgeries(viewer) == news
}

test "starting over empties the chronicle, but keeps its narrowing, the pause, the tool and the scent" {
  set_time_limit(5m)
  viewer = open_paused()
  tab = viewer.tab
  take_forge(viewer, "Fell")
  viewer.run_for(20s)
  tab.click("The chronicle")
  tab.type("Show", "Reed")
  expect tab.count(entries) == 2

  tab.click("Close")
  tab.click("Start over on fresh snow")
  wait(2s)
  expect tab.texts(clock) == ["0:00"] and tab.attribute("Pause", "aria-pressed") == "true"
  expect tab.attribute("Forge", "aria-pressed") == "true" and tab.value("Whose scent") == "11"

  tab.click("The chronicle")
  expect tab.texts(css(".chronicle .empty")) == ["No entry names Reed."]
}
