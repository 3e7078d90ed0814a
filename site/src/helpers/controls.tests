// Helpers for the tests that work the page's controls, and read what they say.
import shading { Vec2 }
import test_tabs { css, role, wait }
import ./looking { Viewer }

pub const clock = role(:timer)
pub const entries = css(".chronicle .entry")
pub const first_headline = css(".news li:first-child button")
pub const map_title = css(".timeline h2")
pub const pressed = css("[aria-pressed=true]")

// Takes up Forge, with the scent of the pack that has this name.
pub fn take_forge(viewer: Viewer, name: Str) {
  viewer.tab.click("Forge")
  viewer.tab.type("Whose scent", "{name}'s scent")
}

pub fn forge(viewer: Viewer, name: Str, at: Vec2) {
  take_forge(viewer, name)
  viewer.click(at)
}

// Whether "Take back" is greyed, once a frame has come.
pub fn is_greyed(viewer: Viewer) -> Bool {
  wait(260ms)
  viewer.tab.is_disabled("Take back")
}

// Opens the chronicle, and returns the entries that speak of a forgery. Narrowing has to leave just
// those.
pub fn entries_on_forgeries(viewer: Viewer) -> List<Text> {
  viewer.tab.click("The chronicle")
  found = viewer.tab.texts(entries).filter(text => text.contains("forgery"))
  viewer.tab.type("Show", "My forgeries")
  expect viewer.tab.texts(entries) == found

  found
}
