// Helpers for the tests that look at the picture. The page opens paused, so a test can build the
// same forest for itself, and knows where everything should be.
import shading { Vec2, vec2 }
import test_tabs { BrowserTab, TestColor, css, open_blank_tab, wait }
import ../draw/sky

pub const canvas = css("canvas")

const window = vec2(960, 600)

// `middle` is the place in the middle of the window, and `scale` the number of pixels in a pace.
pub data Viewer { tab: BrowserTab, middle: Vec2 = vec2(240, 150), scale: F32 = 2 }

pub fn open_paused(has_touch_screen: Bool = false) -> Viewer {
  viewer = begin_opening(has_touch_screen: has_touch_screen)
  wait(1s)
  viewer
}

// The controls are there, but the forest hasn't been drawn yet.
pub fn begin_opening(has_touch_screen: Bool = false, browser: Str = "tab") -> Viewer {
  tab = open_blank_tab(browser: browser)
  if has_touch_screen { tab.add_touch_screen() }
  tab.add_gpu()
  tab.resize(960, 600)
  tab.set_reduced_motion(true)
  tab.set_frame_rate(4)
  tab.set_gpu_drawing(false)
  tab.visit("/")
  Viewer { tab }
}

pub fn Viewer.pixel_of(self, place: Vec2) -> (F64, F64) {
  pixel = window / 2 + (place - @middle) * @scale
  (F64(pixel.x), F64(pixel.y))
}

pub fn Viewer.point_at(self, place: Vec2) {
  (x, y) = @pixel_of(place)
  @tab.point_at(canvas, x, y)
}

// Zooms all the way in, drags a place to the middle, and draws it. It mustn't be near an edge.
pub fn Viewer.close_in(edit self, place: Vec2) {
  @tab.set_gpu_drawing(false)
  for _ in 0..10 { @tab.scroll_by(canvas, 0.0, -900.0) }
  @scale = 28
  while (place - @middle).length() > 1 {
    move = (place - @middle).min(vec2(10, 10)).max(vec2(-10, -10)).map(shading.round)
    @point_at(@middle)
    @tab.pointer_down()
    @point_at(@middle - move)
    @tab.pointer_up()
    @middle += move
  }

  @draw()
}

pub fn Viewer.draw(self) {
  @tab.set_gpu_drawing(true)
  wait(260ms)
}

pub fn Viewer.color_at(self, place: Vec2) -> TestColor {
  (x, y) = @pixel_of(place)
  @tab.color_at(canvas, x, y)
}

// Draws the forest with the tool's ring out of the way, and returns the colors at these places.
pub fn Viewer.colors_at(self, places: [Vec2]) -> List<TestColor> {
  @point_at(vec2(400, 200))
  @draw()
  colors = places.map(place => @color_at(place))
  @tab.set_gpu_drawing(false)
  colors
}

// From 0 to 255.
pub fn lightness(color: TestColor) -> Int { (Int(color.r) + color.g + color.b) / 3 }

// Whether each channel is within 12 of those of a color that a shader would give.
pub fn is_like(seen: TestColor, color: shading.Rgb) -> Bool {
  wanted = color.to_srgb() * 255
  (F32(seen.r) - wanted.r).abs() <= 12
    and (F32(seen.g) - wanted.g).abs() <= 12
    and (F32(seen.b) - wanted.b).abs() <= 12
}

// The mean of sixteen pixels, over a square that's twelve paces wide. Each channel is from 0
// to 255.
pub fn Viewer.mean_color_around(self, place: Vec2) -> shading.Rgb {
  var sum = shading.black
  for k in 0..16 {
    seen = @color_at(place + vec2(F32(k % 4), F32(k / 4)) * 4 - 6)
    sum += shading.rgb(F32(seen.r), F32(seen.g), F32(seen.b))
  }

  sum / 16
}

// Whether a rain cloud lies round a pixel of the window.
pub fn Viewer.has_cloud_at(self, x: F64, y: F64) -> Bool {
  [(-12.0, 0.0), (12.0, 0.0), (0.0, -12.0), (0.0, 12.0)].all(((east, south)) => {
    color = @tab.color_at(canvas, x + east, y + south)
    color.r < 190 and color.b > color.r + 15
  })
}

pub fn Viewer.click(self, place: Vec2) {
  @point_at(place)
  @tab.pointer_down()
  @tab.pointer_up()
}

// Drags the pointer through these places, and leaves it held on the last.
pub fn Viewer.sweep(self, places: [Vec2]) {
  @point_at(places[0])
  @tab.pointer_down()
  for place in places[1..] { @point_at(place) }
}

// Places in even rows over a third of the forest, from (90, 110) to (385, 209).
pub fn rows_of_places(columns: Size, rows: Size) -> List<Vec2> {
  spacing = vec2(295 / F32(columns - 1), 99 / F32(rows - 1))
  List.filled_by(
    columns * rows,
    k => vec2(90, 110) + vec2(F32(k % columns), F32(k / columns)) * spacing,
  )
}

pub fn Viewer.put_finger_on(self, place: Vec2, finger: Int = 1) {
  (x, y) = @pixel_of(place)
  @tab.finger_down(canvas, x, y, finger: finger)
}

// Two fingers land, one a little after the other, and close up. That doesn't move the widest view.
pub fn Viewer.pinch(self, place: Vec2, gap: Duration) {
  @put_finger_on(place)
  wait(gap)
  @put_finger_on(place + vec2(60, 0), finger: 2)
  (x, y) = @pixel_of(place + vec2(30, 0))
  @tab.finger_move(canvas, x, y, finger: 2)
  wait(500ms)
  @tab.finger_up(finger: 2)
  @tab.finger_up()
}

// Lets the forest run, without drawing it, and pauses it again.
pub fn Viewer.run_for(self, time: Duration) {
  @tab.set_gpu_drawing(false)
  @tab.click("Pause")
  wait(time)
  @tab.click("Pause")
}

// Whether a place has this color, in the light of the moment at which the page opens.
pub fn Viewer.shows(self, color: shading.Rgb, place: Vec2) -> Bool {
  is_like(@color_at(place), color * sky.light_at(place, 60))
}

pub fn is_red(color: TestColor) -> Bool { color.r > color.g + 60 and color.r > color.b + 60 }
