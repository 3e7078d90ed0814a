// The chronicle and the old maps, as the page shows them.
import shading { Vec2, vec2 }
import test_tabs { css, role, wait }
import ./looking { Viewer, open_paused }

with test_tabs

const clock = role(:timer)
const entries = css(".chronicle .entry")

fn forge(viewer: Viewer, name: Str, at: Vec2) {
  viewer.tab.click("Forge")
  viewer.tab.type("Whose scent", "{name}'s scent")
  viewer.click(at)
}

test "a forgery's headline comes first and says so, and how it came out is news for a while" {
  set_time_limit(5m)
  viewer = open_paused()
  (tab, latest) = (viewer.tab, css(".latest .entry"))
  forge(viewer, "Fell", vec2(280, 95))
  viewer.run_for(500ms)
  wait(500ms)
  expect tab.texts(css(".news li:first-child")) == ["Fen smells Fell on its land Your forgery"]
  expect tab.count(css(".forged")) == 1 and tab.count(latest) == 0

  viewer.run_for(37500ms)
  expect tab.texts(latest) == ["0:19 Fen got the better of Fell Fen +126 Fell 0 Your forgery"]

  viewer.run_for(2s)
  expect tab.count(latest) == 0
}

test "the chronicle lists its entries from the newest, can be narrowed, and says when it's empty" {
  set_time_limit(5m)
  viewer = open_paused()
  (tab, empty) = (viewer.tab, css(".chronicle .empty"))
  expect tab.texts(clock) == ["0:00"]

  viewer.run_for(10s)
  tab.click("The chronicle")
  expect tab.texts(clock) == ["0:10"] and tab.count(entries) == 0
  expect tab.texts(empty) == ["Nothing has been written yet."]

  tab.click("Close")
  viewer.run_for(10s)
  tab.press("c")
  all: List<Text> = [
    "0:18 Spruce and Tarn drew Spruce 0 Tarn −36",
    "0:16 Reed got the better of Tarn Reed +126 Tarn −45",
    "0:15 Heath got the better of Drift Heath +441 Drift −90",
    "0:13 Hemlock got the better of Reed Hemlock +306 Reed −207",
    "0:11 Thorn got the better of Rowan Thorn +189 Rowan −72",
    "0:10 Crag and Alder drew Crag +9 Alder 0",
  ]
  expect tab.texts(entries) == all and tab.count(empty) == 0

  tab.type("Show", "Reed")
  expect tab.texts(entries) == [all[1], all[3]]

  tab.type("Show", "Yew")
  expect tab.texts(empty) == ["No entry names Yew."]

  tab.type("Show", "My forgeries")
  expect tab.count(entries) == 0 and tab.texts(empty) == ["No entry is about a forgery of yours."]
}

test "a forgery that no pack answers is written up, though the GPU is lost, but not after starting over" {
  set_time_limit(5m)
  starts_over = each(false, true)
  viewer = open_paused()
  tab = viewer.tab
  forge(viewer, "Fen", vec2(269, 90))
  viewer.run_for(20s)
  if starts_over { tab.click("Start over on fresh snow") } else { tab.lose_gpu(missing_for: 1s) }
  wait(4s)
  expect tab.texts(clock) == [if starts_over { "0:00" } else { "0:20" }]

  tab.press("c")
  expect tab.count(entries) == (if starts_over { 0 } else { 6 })

  tab.click("Close")
  viewer.run_for(35s)
  tab.press("c")
  if starts_over {
    expect tab.count(entries) == 0
    return
  }

  for topic in ["My forgeries", "Fen"] {
    tab.type("Show", topic)
    expect tab.texts(entries).filter(text => text.contains("forgery"))
      == ["0:30 No pack answered your forgery in Fen's scent"]
  }
}
