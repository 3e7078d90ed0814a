// Where the viewer is looking: the camera, and the wolf that it's following, if any.
import shading { Vec2, vec2 }
import extra/gestures { Motion }
import ./camera { Camera }
import ./forest { Forest }
import ./sighting { Sighting, Wanted }

// The view closes in this far on a wolf, unless the viewer zooms meanwhile.
const following_scale = 4.5

pub var camera = Camera(F64(Window.size().0), F64(Window.size().1))
pub var followed: Sighting? = none

// Whether the viewer has ever moved the view or followed a wolf.
pub var has_looked = false

var wanted: Wanted? = none
var is_closing_in = false

pub fn fit_to_window() {
  (width, height) = Window.size()
  if (F64(width), F64(height)) != (@camera.width, @camera.height) {
    @camera.resize(F64(width), F64(height))
  }
}

// Changes the camera as the viewer has asked. That may move nothing, if it can go no further.
fn steer(change: fn(edit Camera)) {
  var steered = copy @camera
  change(edit steered)
  if steered.zoom.scale != @camera.zoom.scale or steered.middle() != @camera.middle() {
    @has_looked = true
  }

  (@camera, @is_closing_in) = (steered, false)
}

// Zooming keeps hold of a wolf that's being followed, but moving the view lets it go.
pub fn move(motion: Motion) {
  steer((edit steered) => steered.follow(motion))
  if motion.scale == 1.0 and motion.pointer_count < 2 { stop_following() }
}

pub fn nudge(motion: Motion) {
  steer((edit steered) => steered.nudge(motion.dx, motion.dy))
  stop_following()
}

pub fn magnify(factor: F64) { steer((edit steered) => steered.magnify(factor)) }

pub fn frame(place: Vec2, radius: F32, top: F64, bottom: F64) {
  steer((edit steered) => steered.frame(place, radius, top, bottom))
}

pub fn follow(wanted: Wanted) { (@wanted, @is_closing_in) = (wanted, true) }

// A wolf's body is a little above its feet.
pub fn follow_at(place: Vec2) { follow(:nearest(place + vec2(0, 1.2), @camera.leeway())) }

pub fn stop_following() { (@wanted, @followed) = (none, none) }

// Call this at each frame, with the seconds since the last.
pub fn keep_up(forest: Forest, lag: F32, seconds: F64) {
  if @wanted is not some(wanted) { return }
  seen = sighting.find(forest, wanted) else return stop_following()
  (@wanted, @followed, @has_looked) = (:numbered(seen.wolf.id), seen, true)

  fraction = 1.0 - (-3.0 * seconds).exp()
  if @is_closing_in and @camera.zoom.scale < following_scale {
    @camera.magnify((following_scale / @camera.zoom.scale).pow(fraction))
  }

  @camera.glide(seen.wolf.at - seen.wolf.stride * lag, fraction)
}
