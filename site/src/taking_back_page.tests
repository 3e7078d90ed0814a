// Taking back a forgery, by the page's button and its key.
import shading { Vec2, vec2 }
import test_tabs { TestColor, css, wait }
import ./helpers/controls {
  clock, entries, entries_on_forgeries, forge, is_greyed, pressed, take_forge,
}
import ./helpers/kept { opening }
import ./helpers/landmarks { fen_home, fens_answer, first_entries, no_answer, trespass }
import ./helpers/looking { Viewer, begin_opening, canvas, open_paused }

with test_tabs

const button = "Take back"

// Which of these places no longer have the colors that they had.
fn changes(viewer: Viewer, places: [Vec2], before: [TestColor]) -> List<Bool> {
  colors = viewer.colors_at(places)
  List.filled_by(places.size, k => colors[k] != before[k])
}

test "the button is greyed until there's a forgery, and takes it off the snow and out of history" {
  set_time_limit(20m)
  viewer = open_paused()
  (tab, bare) = (viewer.tab, viewer.colors_at([trespass]))
  tab.click("Forge")
  tab.press("u")
  expect is_greyed(viewer) and changes(viewer, [trespass], bare) == [false]

  forge(viewer, "Fell", trespass)
  expect not is_greyed(viewer) and changes(viewer, [trespass], bare) == [true]

  tab.click(button)
  expect is_greyed(viewer) and changes(viewer, [trespass], bare) == [false]
  expect tab.value("Whose scent") == "11"

  // The keys still work, though the button that had the focus is greyed.
  tab.press("p")
  for _ in 0..45 {
    wait(1s)
    expect not tab.has_text(css(".news"), "forgery")
  }

  tab.press("p")
  tab.press("c")
  expect tab.texts(clock) == ["0:45"] and tab.texts(entries).has(first_entries[0])
  expect not tab.texts(entries).any(text => text.contains("forgery"))
}

test "U takes back only the newest forgery, and leaves Look in hand and the forest paused" {
  set_time_limit(20m)
  viewer = open_paused()
  (tab, bare) = (viewer.tab, viewer.colors_at([trespass, fen_home]))
  forge(viewer, "Fell", trespass)
  forge(viewer, "Fen", fen_home)
  expect changes(viewer, [trespass, fen_home], bare) == [true, true]

  tab.click("Look")
  tab.press("u")
  expect changes(viewer, [trespass, fen_home], bare) == [true, false]
  expect tab.texts(pressed) == ["Look", ""] and tab.attribute("Pause", "aria-pressed") == "true"

  viewer.run_for(45s)
  expect entries_on_forgeries(viewer) == [fens_answer]
}

test "U does nothing while a drag is held, and takes all seven of its marks once it's let go" {
  set_time_limit(20m)
  viewer = open_paused()
  (tab, line) = (viewer.tab, List.filled_by(7, k => vec2(260 + F32(k) * 4, 100)))
  forge(viewer, "Fen", fen_home)
  bare = viewer.colors_at(line)
  tab.type("Whose scent", "Fell's scent")
  viewer.sweep([line[0], vec2(286, 100)])
  expect is_greyed(viewer)

  tab.press("u")
  tab.pointer_up()
  expect changes(viewer, line, bare) == List.filled(7, true)

  tab.press("u")
  expect changes(viewer, line, bare) == List.filled(7, false) and not is_greyed(viewer)

  viewer.run_for(45s)
  expect entries_on_forgeries(viewer) == [no_answer]
}

test "once another tool is taken up, U takes back a drag whose pointer is still down" {
  set_time_limit(5m)
  viewer = open_paused()
  tab = viewer.tab
  take_forge(viewer, "Fell")
  viewer.sweep([vec2(260, 100), vec2(286, 100)])
  wait(500ms)
  for key in ["l", "u"] { tab.press(key) }
  tab.pointer_up()
  tab.click("Forge")
  expect is_greyed(viewer)

  viewer.run_for(20s)
  tab.click("The chronicle")
  expect tab.texts(entries) == first_entries
}

test "each press of Enter is a forgery to take back, and a shower isn't" {
  set_time_limit(20m)
  viewer = open_paused()
  places = [trespass, vec2(288, 150), vec2(336, 150)]
  (tab, bare) = (viewer.tab, viewer.colors_at(places))
  forge(viewer, "Fell", trespass)
  tab.press("r")
  viewer.click(vec2(100, 200))
  for key in ["f", "right", "enter", "right", "enter"] { tab.press_in(canvas, key) }
  for left in [3, 2, 1, 0] {
    expect changes(viewer, places, bare) == List.filled_by(3, k => k < left)
    tab.press("u")
  }

  viewer.draw()
  expect viewer.has_cloud_at(200.0, 400.0)

  var rained_on = opening()
  rained_on.forest.rain_on(vec2(100, 200))
  rained_on.run_to(1, 0)
  viewer.run_for(1m)
  tab.press("c")
  (shown, wanted) = (tab.texts(entries), rained_on.chronicle.entries)
  expect shown.size == wanted.size
  for k, entry in wanted { expect shown[k].contains(entry.text()) }
}

test "a forgery can't be taken back while the viewer looks back, but can after the GPU is lost" {
  set_time_limit(5m)
  viewer = open_paused()
  (tab, bare) = (viewer.tab, viewer.colors_at([trespass]))
  forge(viewer, "Fell", trespass)
  tab.click("Look back")
  tab.press("u")
  wait(500ms)
  expect not tab.is_visible(button)

  tab.click("Back to now")
  expect changes(viewer, [trespass], bare) == [true]

  tab.lose_gpu(missing_for: 1s)
  wait(3s)
  expect changes(viewer, [trespass], bare) == [true]

  tab.click(button)
  expect changes(viewer, [trespass], bare) == [false]
}

test "starting over leaves nothing to take back, even of a forgery made while there was no GPU" {
  set_time_limit(5m)
  viewer = open_paused()
  if each(false, true) {
    viewer.tab.lose_gpu(missing_for: 1s)
    wait(500ms)
  }

  forge(viewer, "Fell", trespass)
  viewer.tab.click("Start over on fresh snow")
  wait(4s)
  expect is_greyed(viewer)

  fresh = viewer.colors_at([trespass])
  viewer.tab.press("u")
  expect changes(viewer, [trespass], fresh) == [false]
}

test "in a hurrying forest a forgery can be taken back before the next tick, and not after" {
  set_time_limit(5m)
  viewer = open_paused()
  tab = viewer.tab
  tab.press("s")
  forge(viewer, "Fen", fen_home)
  expect is_greyed(viewer)

  forge(viewer, "Fell", trespass)
  for _ in 0..2 { tab.press("u") }
  wait(30s)
  expect tab.attribute("Fast forward", "aria-pressed") == "true"
  expect entries_on_forgeries(viewer) == [no_answer]
}

test "on a phone, a finger takes a forgery back, and a tap on the greyed button forges nothing" {
  set_time_limit(5m)
  viewer = begin_opening(has_touch_screen: true)
  tab = viewer.tab
  tab.resize(390, 760)
  wait(1s)
  viewer.run_for(10s)
  tab.tap("Forge")
  tab.type("Whose scent", "Fell's scent")

  // The forest's 300 paces fill the screen's height.
  pixel = vec2(195, 380) + (trespass - vec2(240, 150)) * 760 / 300
  tab.finger_down(canvas, F64(pixel.x), F64(pixel.y))
  tab.finger_up()
  expect not is_greyed(viewer)

  tab.tap(button)
  expect is_greyed(viewer)

  controls = css(".forging")
  tab.finger_down(controls, tab.bounding_box(controls).width - 20.0, 20.0)
  tab.finger_up()
  expect is_greyed(viewer)

  viewer.run_for(10s)
  tab.tap("The chronicle")
  expect tab.texts(entries) == first_entries
}
