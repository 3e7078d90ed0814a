// Whether the controls fit, on screens of each size.
import test_tabs { BoundingBox, BrowserTab, css, in_row, wait }
import ./helpers/controls { map_title }
import ./helpers/looking { open_paused }

with test_tabs

const buttons = css(".dock button, .dock select, .timeline button, .zoom button")

fn is_within(box: BoundingBox, width: Int, height: Int) -> Bool {
  box.x >= 0.0
    and box.y >= 0.0
    and box.x + box.width <= F64(width)
    and box.y + box.height <= F64(height)
}

// What's wrong with the buttons on a screen of this size, if anything.
fn misfit(tab: BrowserTab, width: Int, height: Int) -> Text? {
  tab.resize(width, height)
  (boxes, screen) = (tab.bounding_boxes(buttons), "{width} by {height}")
  for k, box in boxes {
    if not is_within(box, width, height) { return "a button is off a screen of {screen}" }
    if boxes[..k].any(other => other.overlaps(box)) { return "two buttons overlap at {screen}" }
  }

  bars = css(".bars .panel")
  if tab.count(bars) == 0 { return none }

  for bar in tab.bounding_boxes(bars) {
    if not is_within(bar, width, height) { return "a bar is off a screen of {screen}" }

    // No button is over 44 pixels high, so two rows would be more than this.
    if bar.height > 60.0 { return "a bar has two rows at {screen}" }
  }

  none
}

test "on phones and tablets the buttons fit, and a tap on “Look back” opens a map and doesn't zoom" {
  set_time_limit(10m)
  tab = open_paused(has_touch_screen: true).tab
  tab.tap("Forge")
  screens = [(844, 390), (360, 640), (390, 760), (640, 360), (915, 412), (834, 1194)]
  expect screens.filter_map(((width, height)) => misfit(tab, width, height)) == []

  for (width, height) in screens {
    tab.resize(width, height)
    wait(600ms)
    names = tab.bounding_boxes(css(".names span"))
    tab.tap("Look back")
    wait(600ms)
    expect tab.texts(map_title) == ["The forest at 0:00"]
    expect tab.bounding_boxes(css(".names span")) == names

    tab.tap("Back to now")
  }
}

// Each side of each multiple of 16 pixels is tried, since that's where a style sheet's rules
// change.
fn screens_from_360_by_640() -> List<(Int, Int)> {
  var screens = [(360, 640), (390, 800), (1920, 1080)].list()
  for width in 368..=1024 by 16 {
    for side in [width - 1, width, width + 1] {
      screens.push((side, 640))
      if side >= 640 { screens.push((side, 360)) }
    }
  }

  screens
}

test "on any screen from 360 by 640, either way up, the buttons fit and each bar is one row" {
  set_time_limit(20m)
  tab = open_paused(has_touch_screen: each(true, false)).tab
  for key in ["f", "b"] {
    tab.press(key)
    expect screens_from_360_by_640().filter_map(((width, height)) => misfit(tab, width, height))
      == []
  }
}

test "every touch screen has all ten buttons of the bars, at a finger's size" {
  set_time_limit(10m)
  tab = open_paused(has_touch_screen: true).tab
  for (width, height) in [(360, 640), (640, 360), (667, 375), (844, 390), (834, 1194)] {
    tab.resize(width, height)
    (tools, icons) =
      (tab.bounding_boxes(css(".segmented button")), tab.bounding_boxes(css(".bars .icon")))
    expect tools.size == 3 and tools.all(box => box.width >= 50.0 and box.height >= 38.0)
    expect icons.size == 7 and icons.all(box => box.width >= 44.0 and box.height >= 44.0)
    expect tab.is_visible("Zoom in") == (width > 800)
  }
}

test "“Take back” is a finger's size, beside the scent and clear of the rest, and the help has it" {
  set_time_limit(5m)
  tab = open_paused(has_touch_screen: true).tab
  tab.press("f")
  for (width, height) in [(390, 760), (320, 600), (760, 390)] {
    tab.resize(width, height)
    wait(500ms)
    (box, scent) = (tab.bounding_box("Take back"), tab.bounding_box("Whose scent"))
    expect box.height >= 44.0 and box.y == scent.y
    expect scent.x + scent.width < box.x and box.x + box.width < F64(width)
    for other in [css(".news"), css(".bars")] {
      expect not tab.bounding_box(css(".hint")).overlaps(tab.bounding_box(other))
    }
  }

  tab.press("?")
  expect tab.has_text(css(".help"), "“Take back” lifts your newest forgery")
  expect tab.texts(css(".help dl"))[0].contains("Take back a forgery U")
}

// A test's browser has no scroll bars. The sheet is at its widest from 518 pixels on, so a window
// that's this much narrower than that, or than a phone, takes as much room from the table.
const scroll_bar = 15

// Which part of the table of packs is cut off or has to be scrolled to, if any.
fn hidden_part(tab: BrowserTab, width: Int, height: Int) -> Text? {
  tab.resize(width, height)
  if not is_within(tab.bounding_box(css(".standings")), width, height) {
    return "the sheet at {width} by {height}"
  }

  parts = [".standings", ".standings [role=region]", ".standings td", ".standings th span"]
  part = try parts.first_where(part => tab.overflows_horizontally(css(part)))
  "{part} at {width} by {height}"
}

fn open_packs(has_touch_screen: Bool) -> BrowserTab {
  tab = open_paused(has_touch_screen: has_touch_screen).tab
  tab.click("The packs")
  wait(1s)
  tab
}

test "the table of packs shows all five columns whole, and can be sorted and chosen from" {
  set_time_limit(10m)
  (has_touch_screen, width, height) = each((true, 360, 640), (true, 390, 760), (false, 1366, 768))
  tab = open_packs(has_touch_screen)
  if not has_touch_screen { expect hidden_part(tab, 518 - scroll_bar, height) is none }
  expect hidden_part(tab, width, height) is none
  expect tab.texts(css("th")) == ["Pack", "Wolves", "Land", "Kills", "Meat"]
  expect tab.texts(in_row("Alder", css("td"))) == ["Alder", "10", "1.6%", "1", "4"]
  expect tab.texts(in_row("Aspen", css("td"))) == ["Aspen", "7", "1.8%", "1", "13"]

  for _ in 0..2 { tab.click(css("th button", text: "Meat")) }
  expect tab.texts(css("td"))[..5] == ["Heath", "7", "1.7%", "1", "22"]
  expect hidden_part(tab, width, height) is none

  tab.click("Heath")
  wait(1s)
  expect tab.texts(css(".wolf h2")) == ["A wolf of the Heath pack"]
}

test "on any screen from 360 by 640, with a scroll bar or without, nothing in the table is cut off" {
  set_time_limit(20m)
  tab = open_packs(each(true, false))
  var screens = [(640, 360), (641, 360), (844, 390), (1366, 768), (2560, 1440)].list()
  for width in (360 - scroll_bar)..=518 by 8 { screens.push((width, 640)) }
  expect screens.filter_map(((width, height)) => hidden_part(tab, width, height)) == []

  // A heading has an arrow when it's sorted by, and other rows come into view.
  for heading in tab.texts(css("th")) {
    tab.click(css("th button", text: heading))
    expect hidden_part(tab, 360 - scroll_bar, 640) is none
  }
}
