// Using the page by the keyboard. held_keys.tests has the keys that are held down.
import shading { vec2 }
import test_tabs { css, wait }
import ./draw/colors
import ./draw/rings
import ./forest { Forest }
import ./hand { Tool }
import ./helpers/controls { pressed }
import ./helpers/looking { Viewer, canvas, is_like, is_red, open_paused }
import ./session
import ./sighting

with test_tabs

test "the keys choose tools, pause and hurry" {
  set_time_limit(5m)
  tab = open_paused().tab
  expect tab.attribute("Pause", "aria-pressed") == "true"

  tab.press("r")
  tab.press("p")
  expect tab.texts(pressed) == ["Rain"]

  tab.press("s")
  expect tab.attribute("Fast forward", "aria-pressed") == "true"
}

test "S ends a pause whichever way it switches, and P leaves the hurry as it is" {
  set_time_limit(5m)
  tab = open_paused().tab
  for (key, is_paused, is_hurrying) in [
    ("s", false, true), ("p", true, true), ("s", false, false),
  ] {
    tab.press(key)
    expect tab.attribute("Pause", "aria-pressed") == "{is_paused}"
    expect tab.attribute("Fast forward", "aria-pressed") == "{is_hurrying}"
  }
}

test "Enter follows the wolf that's in the middle of the window" {
  set_time_limit(5m)
  forest = Forest.settled(session.first_seed)
  wolf = forest.packs[20].wolves.max_by(it => it.smell.own) else panic("no wolves")
  var viewer = open_paused()
  viewer.close_in(wolf.at - vec2(0, 1.2))
  viewer.tab.set_gpu_drawing(false)
  viewer.tab.press_in(canvas, "enter")
  wait(1s)
  expect viewer.tab.texts(css(".wolf h2")) == ["A wolf of the Hollow pack"]
}

// No pointer is ever used. The view is eight pixels to a pace, and has a wolf in its middle.
test "with the keyboard alone, each tool can be aimed and used" {
  set_time_limit(10m)
  tool = each(Tool.all)
  forest = Forest.settled(session.first_seed)
  var viewer = Viewer { ..open_paused(), scale: 8 }
  tab = viewer.tab
  tab.focus(canvas)
  tab.press(match tool {
    :look => "l"
    :rain => "r"
    :forge => "f"
  })

  for _ in 0..2 { tab.press("+") }

  // Each arrow moves by twelve paces.
  while sighting.find(forest, :nearest(viewer.middle + vec2(0, 1.2), 4)) is none {
    tab.press("right")
    viewer.middle += vec2(12, 0)
    expect viewer.middle.x < 420
  }

  (at, rival) = (viewer.middle, colors.bright(forest.rival_at(viewer.middle)))
  viewer.draw()
  match tool {
    :look => expect tab.count(css(".wolf")) == 0
      and is_like(viewer.color_at(at + vec2(5, 0)), rings.look_color)
    :rain => expect is_like(viewer.color_at(at + vec2(17, 0)), rings.rain_color)
    :forge => expect is_like(viewer.color_at(at + vec2(13, 0)), rival)
  }

  tab.press("enter")
  viewer.draw()
  match tool {
    :look => expect tab.count(css(".wolf")) == 1
    :rain => expect viewer.has_cloud_at(480.0, 300.0)
    :forge => expect viewer.shows(rival, at)
  }
}

test "the arrows carry the ring to the forest's corner, and it comes back before the view moves" {
  set_time_limit(10m)
  is_close = each(false, true)
  var viewer = open_paused()
  (tab, corner, alder) = (viewer.tab, vec2(480, 0), colors.bright(0))
  tab.press("f")
  tab.type("Whose scent", "Alder's scent")
  tab.focus(canvas)

  // Most of the way is covered before the view is right in, where it would take 140 presses.
  if is_close {
    for _ in 0..5 {
      tab.press("+")
      for key in ["right", "up"] {
        for _ in 0..5 { tab.press(key) }
      }
    }

    viewer = Viewer { tab, middle: corner + vec2(-480, 300) / 28, scale: 28 }
  }

  for key in ["right", "up"] {
    for _ in 0..6 { tab.press(key) }
  }

  tab.press("enter")
  viewer.draw()
  expect is_red(viewer.color_at(corner + vec2(-0.2, 0.2)))
  expect is_like(viewer.color_at(corner + vec2(-13, 0.2)), alder)

  // An arrow's step is a tenth of the window.
  tab.press("left")
  viewer.draw()
  expect is_red(viewer.color_at(corner + vec2(-0.2, 0.2)))
  expect is_like(viewer.color_at(corner + vec2(-13 - 96 / viewer.scale, 0.2)), alder)
}

test "Enter acts at the ring, which an arrow takes from a pointer that's at rest" {
  set_time_limit(5m)
  viewer = open_paused()
  viewer.point_at(vec2(350, 60))
  viewer.tab.press_in(canvas, "r")
  for key in ["enter", "left", "enter"] { viewer.tab.press(key) }
  viewer.draw()
  expect viewer.has_cloud_at(700.0, 120.0) and viewer.has_cloud_at(384.0, 300.0)
  expect not viewer.has_cloud_at(480.0, 300.0)
}

test "the help opens by its key" {
  set_time_limit(5m)
  tab = open_paused().tab
  tab.press("?")
  expect tab.is_visible("Stop following a wolf")
}
