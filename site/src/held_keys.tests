// Keys that are held down, and so repeat.
import shading { vec2 }
import test_tabs { BrowserTab, css, role, wait }
import ./history { first_entries }
import ./looking { Viewer, canvas, open_paused }
import ./taking_back_page { colors_at, is_greyed, trespass }

with test_tabs

const entries = css(".chronicle .entry")

fn hold(tab: BrowserTab, key: Str, repeats: Int) {
  tab.key_down(key)
  for _ in 0..repeats { tab.key_repeat(key) }
  tab.key_up(key)
}

fn hold_enter_to_forge(viewer: Viewer, repeats: Int) {
  viewer.tab.click("Forge")
  viewer.tab.type("Whose scent", "Fell's scent")
  viewer.point_at(trespass)
  viewer.tab.focus(canvas)
  hold(viewer.tab, "enter", repeats)
}

test "Enter that's held down makes one forgery, which one U takes back" {
  set_time_limit(10m)
  viewer = open_paused()
  (tab, bare) = (viewer.tab, colors_at(viewer, [trespass]))
  hold_enter_to_forge(viewer, 5)
  expect not is_greyed(viewer)

  tab.press("u")
  expect is_greyed(viewer) and colors_at(viewer, [trespass]) == bare

  viewer.run_for(45s)
  tab.press("c")
  expect tab.texts(entries).has(first_entries[0])
  expect not tab.texts(entries).any(text => text.contains("forgery"))
}

test "300 repeats of Enter get one entry, and P and S switch once however long they're held" {
  set_time_limit(10m)
  viewer = open_paused()
  tab = viewer.tab
  viewer.run_for(20s)
  hold_enter_to_forge(viewer, 300)
  hold(tab, "p", 5)
  wait(31s)
  expect tab.texts(role(:timer)) == ["0:51"]

  tab.press("c")
  expect tab.texts(entries).has(first_entries[5])
  expect tab.texts(entries).filter(text => text.contains("forgery"))
    == ["0:39 Fen got the better of Fell Fen +108 Fell 0 Your forgery"]

  tab.click("Close")
  hold(tab, "s", 5)
  expect tab.attribute("Fast forward", "aria-pressed") == "true"
}

fn pixel_of_fen(tab: BrowserTab) -> (F64, F64) {
  name = tab.bounding_box(css(".names span", text: "Fen"))
  (name.x.round(), name.y.round())
}

test "the arrows, + and − repeat, and Enter that's held down keeps it raining" {
  set_time_limit(10m)
  viewer = open_paused()
  tab = viewer.tab
  tab.focus(canvas)
  for (key, back) in [("+", "-"), ("-", "+"), ("+", "-"), ("right", "left"), ("down", "up")] {
    before = pixel_of_fen(tab)
    hold(tab, key, 1)
    held = pixel_of_fen(tab)
    for _ in 0..2 { tab.press(back) }
    expect held != before and pixel_of_fen(tab) == before

    for _ in 0..2 { tab.press(key) }
  }

  tab.press("0")

  // One shower is over in two seconds.
  viewer.point_at(vec2(300, 100))
  for key in ["r", "p"] { tab.press(key) }
  tab.key_down("enter")
  for _ in 0..12 {
    wait(250ms)
    tab.key_repeat("enter")
  }

  viewer.draw()
  expect viewer.has_cloud_at(600.0, 200.0)
}
