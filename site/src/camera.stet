// Which part of the forest the window shows. At its widest, the forest just covers the window.
import shading { Camera2d, Vec2, vec2 }
import extra/gestures { Motion }
import extra/zoomable/zoom { Extent, Zoom }
import ./land

pub const closest = 14.0

// `width` and `height` are the window's, in CSS pixels. `nudged_to` is where the arrows have taken
// the keyboard's aim, unless something else has moved the view since.
pub type Camera {
  pub readonly zoom: Zoom = Zoom(),
  pub readonly width: F64,
  pub readonly height: F64,
  nudged_to: Vec2? = none,
}

pub fn Camera.new(width: F64, height: F64) -> Camera { Camera { width, height } }

fn Camera.extents(self) -> (Extent, Extent) {
  pixels_per_pace = max(@width / land.width, @height / land.height)
  (Extent(@width, land.width * pixels_per_pace), Extent(@height, land.height * pixels_per_pace))
}

pub fn Camera.follow(edit self, motion: Motion) {
  (across, down) = @extents()
  @zoom.follow(motion, across, down, closest)
  @nudged_to = none
}

// Zooms about the middle of the window. Even a factor of 1.0 brings the view back inside the
// forest.
pub fn Camera.magnify(edit self, factor: F64) {
  @follow(Motion { x: @width / 2.0, y: @height / 2.0, scale: factor })
}

pub fn Camera.resize(edit self, width: F64, height: F64) {
  (@width, @height) = (width, height)
  @magnify(1.0)
}

// The place in the forest that's under a pixel of the window.
pub fn Camera.place_at(self, x: F64, y: F64) -> Vec2 {
  (across, down) = @extents()
  east = zoom.point_at(x, @zoom.x, @zoom.scale, across)
  south = zoom.point_at(y, @zoom.y, @zoom.scale, down)
  vec2(F32(east), F32(south)) * land.size
}

pub fn Camera.view(self) -> Camera2d {
  top_left = @place_at(0.0, 0.0)
  Camera2d { top_left, size: @place_at(@width, @height) - top_left }
}

pub fn Camera.pixel_of(self, place: Vec2) -> (F64, F64) {
  (across, down) = @extents()
  x = zoom.drawn_at(F64(place.x) / land.width, @zoom.x, @zoom.scale, across)
  (x, zoom.drawn_at(F64(place.y) / land.height, @zoom.y, @zoom.scale, down))
}

// Moves the middle of the window this fraction of the way to a place.
pub fn Camera.glide(edit self, to: Vec2, fraction: F64) {
  (x, y) = @pixel_of(to)
  @follow(Motion { x, y, dx: (@width / 2.0 - x) * fraction, dy: (@height / 2.0 - y) * fraction })
}

// Zooms and moves to show a circle, with room round it, between a strip along the window's top and
// one along its bottom. Near the forest's edge, the view stops short.
pub fn Camera.frame(edit self, place: Vec2, radius: F32, top: F64, bottom: F64) {
  between = max(@height - top - bottom, @height / 3.0)
  @magnify(min(@width, between) * 0.3 * F64(@paces_per_pixel() / radius))
  (x, y) = @pixel_of(place)
  @follow(Motion { x, y, dx: @width / 2.0 - x, dy: (@height + top - bottom) / 2.0 - y })
}

pub fn Camera.middle(self) -> Vec2 { @place_at(@width / 2.0, @height / 2.0) }

// The place that the keyboard is aiming at.
pub fn Camera.aim(self) -> Vec2 { @nudged_to else @middle() }

// Slides the forest this many pixels under the aim, which stops at its edge. The view keeps the aim
// as near its middle as it can.
pub fn Camera.nudge(edit self, dx: F64, dy: F64) {
  (x, y) = @pixel_of(@aim())
  place = land.inside(@place_at(x - dx, y - dy), 0)
  @glide(place, 1.0)
  @nudged_to = place
}

pub fn Camera.paces_per_pixel(self) -> F32 { @view().size.y / F32(max(@height, 1.0)) }

// How far a click may miss a wolf by, in paces. A finger may miss by some way.
pub fn Camera.leeway(self) -> F32 { 3 + @paces_per_pixel() * 16 }
