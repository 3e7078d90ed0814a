// Whether the controls fit, on screens of each size.
import test_tabs { BoundingBox, BrowserTab, css, wait }
import ./looking { begin_opening }

with test_tabs

const buttons = css(".dock button, .dock select, .timeline button, .zoom button")

fn open_on(has_touch_screen: Bool) -> BrowserTab {
  tab = begin_opening(has_touch_screen: has_touch_screen).tab
  wait(1s)
  tab
}

fn is_within(box: BoundingBox, width: Int, height: Int) -> Bool {
  box.x >= 0.0
    and box.y >= 0.0
    and box.x + box.width <= F64(width)
    and box.y + box.height <= F64(height)
}

// What's wrong with the buttons on a screen of this size, if anything.
fn misfit(tab: BrowserTab, width: Int, height: Int) -> Text? {
  tab.resize(width, height)
  (boxes, screen) = (tab.bounding_boxes(buttons), "{width} by {height}")
  for k, box in boxes {
    if not is_within(box, width, height) { return "a button is off a screen of {screen}" }
    if boxes[..k].any(other => other.overlaps(box)) { return "two buttons overlap at {screen}" }
  }

  // No button is over 44 pixels high, so two rows would be more than this.
  bars = css(".bars .panel")
  if tab.count(bars) > 0 and tab.bounding_boxes(bars).any(bar => bar.height > 60.0) {
    return "a bar has two rows at {screen}"
  }

  none
}

test "on phones and tablets the buttons fit, and a tap on “Look back” opens a map and doesn't zoom" {
  set_time_limit(10m)
  tab = open_on(true)
  tab.tap("Forge")
  screens = [(844, 390), (360, 640), (390, 760), (640, 360), (915, 412), (834, 1194)]
  expect screens.filter_map(((width, height)) => misfit(tab, width, height)) == []

  for (width, height) in screens {
    tab.resize(width, height)
    wait(600ms)
    names = tab.bounding_boxes(css(".names span"))
    tab.tap("Look back")
    wait(600ms)
    expect tab.texts(css(".timeline h2")) == ["The forest at 0:00"]
    expect tab.bounding_boxes(css(".names span")) == names

    tab.tap("Back to now")
  }
}
