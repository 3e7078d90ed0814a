// The chronicle and the old maps, as the page shows them.
import shading { Vec2, vec2 }
import test_tabs { css, wait }
import ./looking { Viewer, open_paused }

with test_tabs

fn forge(viewer: Viewer, name: Str, at: Vec2) {
  viewer.tab.click("Forge")
  viewer.tab.type("Whose scent", "{name}'s scent")
  viewer.click(at)
}

test "a forgery's headline comes first and says so, and how it came out is news for a while" {
  set_time_limit(5m)
  viewer = open_paused()
  (tab, latest) = (viewer.tab, css(".latest .entry"))
  forge(viewer, "Fell", vec2(280, 95))
  viewer.run_for(500ms)
  wait(500ms)
  expect tab.texts(css(".news li:first-child")) == ["Fen smells Fell on its land Your forgery"]
  expect tab.count(css(".forged")) == 1 and tab.count(latest) == 0

  viewer.run_for(37500ms)
  expect tab.texts(latest) == ["0:19 Fen got the better of Fell Fen +126 Fell 0 Your forgery"]

  viewer.run_for(2s)
  expect tab.count(latest) == 0
}
