// Keys that are held down, and so repeat.
import shading { vec2 }
import test_tabs { BrowserTab, css, role, wait }
import ./helpers/controls { clock, entries, forge, is_greyed, take_forge }
import ./helpers/landmarks { first_entries, trespass }
import ./helpers/looking { Viewer, canvas, open_paused }
import ./views/commands

with test_tabs

fn hold(tab: BrowserTab, key: Str, repeats: Int) {
  tab.key_down(key)
  for _ in 0..repeats { tab.key_repeat(key) }
  tab.key_up(key)
}

fn hold_enter_to_forge(viewer: Viewer, repeats: Int) {
  take_forge(viewer, "Fell")
  viewer.point_at(trespass)
  viewer.tab.focus(canvas)
  hold(viewer.tab, "enter", repeats)
}

test "Enter that's held down makes one forgery, which one U takes back" {
  set_time_limit(10m)
  viewer = open_paused()
  (tab, bare) = (viewer.tab, viewer.colors_at([trespass]))
  hold_enter_to_forge(viewer, 5)
  expect not is_greyed(viewer)

  tab.press("u")
  expect is_greyed(viewer) and viewer.colors_at([trespass]) == bare

  viewer.run_for(45s)
  tab.press("c")
  expect tab.texts(entries).has(first_entries[0])
  expect not tab.texts(entries).any(text => text.contains("forgery"))
}

test "holding U down takes back only one forgery" {
  set_time_limit(5m)
  viewer = open_paused()
  for _ in 0..2 { forge(viewer, "Fell", trespass) }
  viewer.tab.key_down("u")
  viewer.tab.key_repeat("u")
  viewer.tab.key_up("u")
  expect not is_greyed(viewer)

  viewer.tab.press("u")
  expect is_greyed(viewer)
}

test "300 repeats of Enter get one entry, and P and S switch once however long they're held" {
  set_time_limit(10m)
  viewer = open_paused()
  tab = viewer.tab
  viewer.run_for(20s)
  hold_enter_to_forge(viewer, 300)
  hold(tab, "p", 5)
  wait(31s)
  expect tab.texts(clock) == ["0:51"]

  tab.press("c")
  expect tab.texts(entries).has(first_entries[5])
  expect tab.texts(entries).filter(text => text.contains("forgery"))
    == ["0:39 Fen got the better of Fell Fen +108 Fell 0 Your forgery"]

  tab.click("Close")
  hold(tab, "s", 5)
  expect tab.attribute("Fast forward", "aria-pressed") == "true"
}

fn pixel_of_fen(tab: BrowserTab) -> (F64, F64) {
  name = tab.bounding_box(css(".names span", text: "Fen"))
  (name.x.round(), name.y.round())
}

test "the arrows, + and − repeat, and Enter that's held down keeps it raining" {
  set_time_limit(10m)
  viewer = open_paused()
  tab = viewer.tab
  tab.focus(canvas)
  for (key, back) in [("+", "-"), ("-", "+"), ("+", "-"), ("right", "left"), ("down", "up")] {
    before = pixel_of_fen(tab)
    hold(tab, key, 1)
    held = pixel_of_fen(tab)
    for _ in 0..2 { tab.press(back) }
    expect held != before and pixel_of_fen(tab) == before

    for _ in 0..2 { tab.press(key) }
  }

  tab.press("0")

  // One shower is over in two seconds.
  viewer.point_at(vec2(300, 100))
  for key in ["r", "p"] { tab.press(key) }
  tab.key_down("enter")
  for _ in 0..12 {
    wait(250ms)
    tab.key_repeat("enter")
  }

  viewer.draw()
  expect viewer.has_cloud_at(600.0, 200.0)
}

// Closes whatever is open, and leaves the forest paused with Forge in hand and the news unfolded.
fn tidy(tab: BrowserTab) {
  while tab.count(css("dialog, .timeline")) > 0 { tab.press("escape") }
  tab.press_in(canvas, "f")
  if tab.attribute("Pause", "aria-pressed") == "false" { tab.press("p") }
  if tab.is_visible("Open the news") { tab.press_in("Open the news", "enter") }
}

// Forges twice, presses `opener`, moves the focus on by some stops and holds a key there. No repeat
// may change what the page shows. Returns how many forgeries there then are, and takes them back.
fn forgeries_after(viewer: Viewer, opener: Str, stops: Int, key: Str, repeats: Int) -> Int {
  tab = viewer.tab
  tab.focus(canvas)
  for step in ["enter", "enter", opener] { tab.press(step) }
  wait(260ms)
  for _ in 0..stops { tab.press("tab") }

  // Enter would open a select's list, which is the browser's and not the page's.
  if key != "enter" or tab.count(css("select:focus")) == 0 {
    tab.key_down(key)
    once = tab.screen()
    for _ in 0..repeats {
      tab.key_repeat(key)
      expect (opener, stops, key, tab.screen()) == (opener, stops, key, once)
    }

    tab.key_up(key)
  }

  tidy(tab)
  var forgeries = 0
  while not is_greyed(viewer) {
    tab.press("u")
    forgeries += 1
  }

  forgeries
}

fn expect_acts_once(viewer: Viewer, opener: Str, stops: Int, key: Str) {
  held = forgeries_after(viewer, opener, stops, key, 2)
  pressed = forgeries_after(viewer, opener, stops, key, 0)
  expect (opener, stops, key, held) == (opener, stops, key, pressed)
}

test "every shortcut that's held down does just what one press does" {
  set_time_limit(20m)
  viewer = open_paused()
  tidy(viewer.tab)
  for command in commands.all { expect_acts_once(viewer, "f", 0, command.keys) }
}

// The sheets have many buttons, but those after the first few are all alike.
test "Enter that's held down does just what one press does, wherever the focus is" {
  set_time_limit(30m)
  (opener, stops) = each(("f", 17), ("b", 4), ("t", 8), ("c", 2), ("?", 1))
  viewer = open_paused()

  // Fresh snow has no headlines, so the stops stay the same when one of them starts over.
  viewer.tab.click("Start over on fresh snow")
  tidy(viewer.tab)
  for stop in 0..stops { expect_acts_once(viewer, opener, stop, "enter") }
}

test "a letter that's held down in a list of packs picks the first that begins with it" {
  set_time_limit(10m)
  tab = open_paused().tab
  for (opener, list, fell) in [("f", "Whose scent", "11"), ("c", "Show", "13")] {
    tab.press_in(canvas, opener)
    tab.focus(list)
    hold(tab, "f", 2)
    expect tab.value(list) == fell
  }
}

test "Enter that's held down on a button brings no rain when the focus moves to the forest" {
  set_time_limit(10m)
  tab = open_paused().tab
  for (opener, button) in [("b", "Back to now"), ("t", "Close")] {
    for key in ["r", opener] { tab.press_in(canvas, key) }
    tab.focus(button)
    hold(tab, "enter", 2)
    wait(500ms)

    // The hint would have gone if it had rained.
    expect tab.is_focused(canvas) and tab.count(css(".hint p")) == 1
  }
}
