// Look, Rain and Forge, as they're used by a mouse or a finger.
import shading { vec2 }
import test_tabs { css, wait }
import ./draw/colors
import ./draw/rings
import ./forest { Forest }
import ./hand { Tool }
import ./helpers/controls { entries_on_forgeries, first_headline, forge, take_forge }
import ./helpers/landmarks { fen_home, no_answer }
import ./helpers/looking {
  Viewer, begin_opening, canvas, is_like, lightness, open_paused, rows_of_places,
}
import ./helpers/subjects { open_ground, prints_near }
import ./session

with test_tabs

test "a click on a wolf follows it, and shows what it smells" {
  set_time_limit(5m)
  forest = Forest.settled(session.first_seed)
  wolf = forest.packs[20].wolves.max_by(it => it.smell.own) else panic("no wolves")
  viewer = open_paused()
  viewer.click(wolf.at - vec2(0, 1.2))
  wait(5s)
  expect viewer.tab.texts(css(".wolf h2")) == ["A wolf of the Hollow pack"]
  expect viewer.tab.texts(css(".wolf .number"))
    == ["{wolf.smell.own}", "{wolf.smell.foreign}", "{wolf.companions}"]

  // The view has closed in on it, and a ring shows how near a companion has to be.
  close = Viewer { ..viewer, middle: wolf.at, scale: 9 }
  close.draw()
  expect is_like(close.color_at(wolf.at + vec2(9, 0)), rings.company_color)

  viewer.tab.press("escape")
  expect viewer.tab.count(css(".wolf")) == 0
}

test "a click forges a mark in the chosen scent, and a ring shows how far it will carry" {
  set_time_limit(5m)
  at = open_ground(Forest.settled(session.first_seed), 19)
  var viewer = open_paused()
  viewer.close_in(at)
  expect not viewer.shows(colors.bright(0), at)

  forge(viewer, "Alder", at)
  viewer.draw()
  expect viewer.shows(colors.bright(0), at)
  expect is_like(viewer.color_at(at + vec2(13, 0)), colors.bright(0))
}

test "a click with the rain puts a dark cloud there, and nowhere else" {
  set_time_limit(5m)
  viewer = open_paused()
  viewer.tab.click("Rain")
  expect viewer.tab.is_visible("Hold to wash the scent away, and see who takes the ground.")

  viewer.click(vec2(300, 100))
  viewer.draw()
  expect viewer.mean_color_around(vec2(300, 100)).r < 140
  expect viewer.mean_color_around(vec2(335, 100)).r > 160
}

test "a paused forest shows every shower, and none is left in the picture once they're over" {
  set_time_limit(10m)
  viewer = open_paused()
  places = rows_of_places(4, 2).reversed()
  viewer.tab.press("r")

  // The second half is painted over a picture that already has the first.
  for half in places.chunks(4) {
    viewer.sweep(half)
    viewer.tab.pointer_up()
    viewer.draw()
  }

  samples = places.map(place => viewer.pixel_of(place))
  expect samples.all(((x, y)) => viewer.has_cloud_at(x, y))

  viewer.run_for(2500ms)
  viewer.click(vec2(300, 50))
  viewer.draw()
  expect viewer.has_cloud_at(600.0, 100.0)
  expect not samples.any(((x, y)) => viewer.has_cloud_at(x, y))
}

test "a click that comes before the first picture lands under the pointer" {
  set_time_limit(5m)
  viewer = begin_opening()
  viewer.tab.click("Rain")
  viewer.click(vec2(300, 100))
  wait(1s)
  viewer.draw()
  expect viewer.mean_color_around(vec2(300, 100)).r < 140
}

// The forest is paused, so the clouds stay, and each change brings dry ground under the pointer.
test "however the view moves, rain that's held falls under the pointer" {
  set_time_limit(10m)
  viewer = open_paused()
  (tab, x, y) = (viewer.tab, 700.0, 200.0)
  tab.click("Rain")
  tab.point_at(canvas, x, y)
  viewer.draw()
  expect not viewer.has_cloud_at(x, y)

  tab.pointer_down()
  for change in ["none", "resize", "zoom", "arrows", "follow"] {
    tab.set_gpu_drawing(false)
    match change {
      "resize" => tab.resize(800, 400)
      "zoom" => for _ in 0..2 { tab.press("+") }
      "arrows" => for _ in 0..8 { tab.press("down") }
      "follow" => tab.press_in(first_headline, "enter")
      else => {}
    }

    wait(3s)
    viewer.draw()
    expect (change, viewer.has_cloud_at(x, y)) == (change, true)
  }
}

test "a pinch with the rain in hand brings no rain" {
  set_time_limit(5m)
  viewer = open_paused()
  viewer.tab.click("Rain")
  viewer.tab.set_frame_rate(20)
  wait(250ms)
  viewer.pinch(vec2(300, 100), 100ms)
  viewer.tab.set_frame_rate(4)
  viewer.draw()
  expect viewer.mean_color_around(vec2(300, 100)).r > 160
}

test "one finger uses a tool, whether it taps, drags or is held, and two fingers never do" {
  set_time_limit(10m)
  viewer = open_paused()
  tab = viewer.tab
  take_forge(viewer, "Alder")
  for column, tool in ["Forge", "Rain"] {
    places = List.filled_by(6, k => vec2(200 + F32(column) * 100, 20 + F32(k) * 40))
    viewer.draw()
    before = places.map(place => viewer.color_at(place))
    tab.set_gpu_drawing(false)
    tab.click(tool)
    tab.set_frame_rate(20)
    wait(250ms)
    for k, gap in [0ms, 60ms, 150ms] { viewer.pinch(places[k], gap) }

    viewer.put_finger_on(places[3])
    tab.finger_up()

    viewer.put_finger_on(places[4] - vec2(40, 0))
    (x, y) = viewer.pixel_of(places[4] + vec2(24, 0))
    tab.finger_move(canvas, x, y)
    tab.finger_up()

    viewer.put_finger_on(places[5])
    wait(300ms)
    tab.cancel_touch()

    tab.set_frame_rate(4)
    viewer.draw()
    changed = List.filled_by(6, k => viewer.color_at(places[k]) != before[k])
    expect changed == [false, false, false, true, true, true]
  }
}

test "once time runs, a shower leaves clean snow where there were marks and prints" {
  set_time_limit(5m)
  forest = Forest.settled(session.first_seed)
  at = open_ground(forest, 19)
  var viewer = open_paused()
  viewer.close_in(at)
  viewer.tab.press("f")
  viewer.click(at)
  viewer.tab.press("r")
  viewer.click(at)
  viewer.run_for(2500ms)
  viewer.draw()
  expect lightness(viewer.color_at(at)) > 200

  around = viewer.mean_color_around(at)
  expect around.b > 215 and around.b >= around.g

  for print in prints_near(forest, at) {
    expect lightness(viewer.color_at(print.at - print.heading * 0.12)) > 200
  }
}

test "a tool's hint goes for good once it has been used, and the choice of scent stays" {
  set_time_limit(5m)
  viewer = open_paused()
  (tab, hint) = (viewer.tab, css(".hint p"))
  for tool in [Tool.rain, :forge] {
    tab.click(tool.label)
    expect tab.texts(hint) == [tool.hint]

    viewer.click(vec2(300, 100))
    wait(500ms)
    expect tab.count(hint) == 0
  }

  expect tab.is_visible("Whose scent")

  tab.click("Start over on fresh snow")
  tab.click("Rain")
  wait(500ms)
  expect tab.count(css(".hint")) == 0

  tab.click("Look")
  expect tab.texts(hint) == [Tool.look.hint]
}

test "Look's hint goes once the view has moved or a wolf is followed, but not if only the ring moves" {
  set_time_limit(5m)
  control = each("Zoom in", first_headline)
  tab = open_paused().tab
  tab.press_in(canvas, "right")
  expect tab.texts(css(".hint")) == [Tool.look.hint]

  tab.click(control)
  wait(500ms)
  expect tab.count(css(".hint")) == 0
}

test "a drag keeps the scent that it began with, though another is chosen while it's held" {
  set_time_limit(5m)
  viewer = open_paused()
  tab = viewer.tab
  take_forge(viewer, "Fell")
  viewer.sweep([vec2(260, 100), vec2(270, 100)])
  wait(500ms)
  tab.type("Whose scent", "Fen's scent")
  expect tab.value("Whose scent") == "12"

  viewer.point_at(vec2(286, 100))
  tab.pointer_up()
  viewer.run_for(45s)
  expect entries_on_forgeries(viewer) == ["0:19 Fen and Fell drew Fen +72 Fell 0 Your forgery"]
}

test "a pointer that's held while Forge is put down and taken up again makes two forgeries" {
  set_time_limit(5m)
  viewer = open_paused()
  take_forge(viewer, "Fen")
  viewer.sweep([fen_home])
  for key in ["l", "f"] {
    wait(500ms)
    viewer.tab.press(key)
  }

  wait(500ms)
  viewer.tab.pointer_up()
  viewer.run_for(45s)
  expect entries_on_forgeries(viewer) == [no_answer, no_answer]
}
