// What every shader needs to know about the picture that's being drawn.
import shading { Camera2d, Vec2 }

// `pixel` is the width in paces of one of the screen's pixels, which edges are smoothed over.
// `farness` is that of a CSS pixel, which decides how boldly things are drawn. `time` is the
// forest's, in seconds. The picture is of a moment between two ticks, and `lag` is how much of the
// last one is still to be shown.
pub data Lens { view: Camera2d, pixel: F32, farness: F32, time: F32, lag: F32 }

// A place's position in the window, in CSS pixels.
pub fn Lens.on_screen(self, at: Vec2) -> Vec2 { (at - @view.top_left) / @farness }

// Where to draw something that has just moved by `stride`.
pub fn Lens.ease(self, at: Vec2, stride: Vec2) -> Vec2 { at - stride * @lag }

pub fn Lens.sees(self, at: Vec2, margin: F32) -> Bool {
  from_middle = (at - @view.top_left - @view.size / 2).abs()
  from_middle.x < @view.size.x / 2 + margin and from_middle.y < @view.size.y / 2 + margin
}
