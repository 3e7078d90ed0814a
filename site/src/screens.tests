// Whether the controls fit, on screens of each size.
import test_tabs { BoundingBox, BrowserTab, css, wait }
import ./looking { begin_opening }

with test_tabs

const buttons = css(".dock button, .dock select, .timeline button, .zoom button")

fn open_on(has_touch_screen: Bool) -> BrowserTab {
  tab = begin_opening(has_touch_screen: has_touch_screen).tab
  wait(1s)
  tab
}

fn is_within(box: BoundingBox, width: Int, height: Int) -> Bool {
  box.x >= 0.0
    and box.y >= 0.0
    and box.x + box.width <= F64(width)
    and box.y + box.height <= F64(height)
}

// What's wrong with the buttons on a screen of this size, if anything.
fn misfit(tab: BrowserTab, width: Int, height: Int) -> Text? {
  tab.resize(width, height)
  (boxes, screen) = (tab.bounding_boxes(buttons), "{width} by {height}")
  for k, box in boxes {
    if not is_within(box, width, height) { return "a button is off a screen of {screen}" }
    if boxes[..k].any(other => other.overlaps(box)) { return "two buttons overlap at {screen}" }
  }

  // No button is over 44 pixels high, so two rows would be more than this.
  bars = css(".bars .panel")
  if tab.count(bars) > 0 and tab.bounding_boxes(bars).any(bar => bar.height > 60.0) {
    return "a bar has two rows at {screen}"
  }

  none
}

test "on phones and tablets the buttons fit, and a tap on “Look back” opens a map and doesn't zoom" {
  set_time_limit(10m)
  tab = open_on(true)
  tab.tap("Forge")
  screens = [(844, 390), (360, 640), (390, 760), (640, 360), (915, 412), (834, 1194)]
  expect screens.filter_map(((width, height)) => misfit(tab, width, height)) == []

  for (width, height) in screens {
    tab.resize(width, height)
    wait(600ms)
    names = tab.bounding_boxes(css(".names span"))
    tab.tap("Look back")
    wait(600ms)
    expect tab.texts(css(".timeline h2")) == ["The forest at 0:00"]
    expect tab.bounding_boxes(css(".names span")) == names

    tab.tap("Back to now")
  }
}

// Each side of each multiple of 16 pixels is tried, since that's where a style sheet's rules
// change.
fn screens_from_360_by_640() -> List<(Int, Int)> {
  var screens = [(360, 640), (1920, 1080)].list()
  for width in 368..=1024 by 16 {
    for side in [width - 1, width, width + 1] {
      screens.push((side, 640))
      if side >= 640 { screens.push((side, 360)) }
    }
  }

  screens
}

test "on any screen from 360 by 640, either way up, the buttons fit and each bar is one row" {
  set_time_limit(20m)
  tab = open_on(each(true, false))
  for key in ["f", "b"] {
    tab.press(key)
    expect screens_from_360_by_640().filter_map(((width, height)) => misfit(tab, width, height))
      == []
  }
}

test "every touch screen has all ten buttons of the bars, at a finger's size" {
  set_time_limit(10m)
  tab = open_on(true)
  for (width, height) in [(360, 640), (640, 360), (667, 375), (844, 390), (834, 1194)] {
    tab.resize(width, height)
    (tools, icons) =
      (tab.bounding_boxes(css(".segmented button")), tab.bounding_boxes(css(".bars .icon")))
    expect tools.size == 3 and tools.all(box => box.width >= 50.0 and box.height >= 38.0)
    expect icons.size == 7 and icons.all(box => box.width >= 44.0 and box.height >= 44.0)
    expect tab.is_visible("Zoom in") == (width > 800)
  }
}
