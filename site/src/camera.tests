type Side = Int where 300 <= it <= 3000
type Scale = Int where 1 <= it <= 14
type Tenths = Int where 0 <= it <= 10

// Presses an arrow, which is given as a step of one along an axis.
fn press(edit camera: Camera, arrow: Vec2) {
  (dx, dy) = (F64(arrow.x) * camera.width / -10.0, F64(arrow.y) * camera.height / -10.0)
  camera.nudge(dx, dy)
}

fn middle_of(camera: Camera) -> Vec2 { camera.place_at(camera.width / 2.0, camera.height / 2.0) }

test "in any window and at any zoom, the arrows bring the ring within a step of any place" (
  width: Side,
  height: Side,
  scale: Scale,
  places: List<(Tenths, Tenths)>,
) {
  set_time_limit(5m)
  var camera = Camera(F64(width), F64(height))
  camera.magnify(F64(scale))
  step = camera.view().size / 10
  for (east, south) in places {
    place = vec2(F32(east), F32(south)) / 10 * land.size
    for axis in [vec2(1, 0), vec2(0, 1)] {
      presses = (place - camera.aim()).dot(axis) / step.dot(axis)
      arrow = axis * shading.sign(presses)
      for _ in 0..presses.abs().ceil().to_int_clamped(0, 9999) {
        was = middle_of(camera)
        press(edit camera, arrow)

        // The ring stays in the forest and in the window, and the view never moves ahead of it.
        offset = camera.aim() - middle_of(camera)
        expect land.has(camera.aim()) and (offset / step).max_abs_component() < 5.01
        expect (middle_of(camera) - was).length() < 0.001 or offset.dot(arrow) > -0.001
      }
    }

    expect ((place - camera.aim()) / step).max_abs_component() < 1.01
  }
}

test "from any zoom, a ring that's framed is in the window and clear of the panel" (
  scale: Scale,
  east: Tenths,
  south: Tenths,
) {
  set_time_limit(5m)
  (width, height) = each((960.0, 600.0), (390.0, 800.0), (800.0, 390.0), (2560.0, 1440.0))
  var camera = Camera(width, height)
  camera.magnify(F64(scale))
  place = vec2(F32(east), F32(south)) / 10 * land.size
  (top, bottom) = if south > 6 { (170.0, 0.0) } else { (0.0, 170.0) }
  camera.frame(place, 20, top, bottom)
  for k in 0..8 {
    (x, y) = camera.pixel_of(land.inside(place + shading.direction(F32(k) * 0.7854) * 20, 0))
    expect -0.1 < x < width + 0.1 and top - 0.1 < y < height - bottom + 0.1
  }
}
