// The page's state, and the loop that moves the forest and draws it.
import browser
import gpu
import graphics
import shading { Vec2 }
import ./chronicle { Chronicle }
import ./draw/scene { Scene }
import ./draw/sky
import ./draw/trees { Tree }
import ./entry { Entry }
import ./forest { Forest }
import ./hand { Hand, Tool }
import ./land { second }
import ./lookback
import ./report { Report }
import ./roster { PackId }
import ./viewpoint

// A hidden tab gets no frames, and a slow machine mustn't fall further behind with each one.
const most_ticks_a_frame = 3.0

const hurried_speed = 4.0
const milliseconds_between_reports = 240.0

pub const first_seed: u32 = 1

pub var has_gpu: Bool? = none
pub var report = Report {}
pub var is_night = false
pub var hand = Hand()
pub var is_paused = Window.matches_media("(prefers-reduced-motion: reduce)")
pub var is_hurrying = false

// While the viewer looks back, the pointer only moves the view, whichever tool is in hand.
pub live tool = if lookback.is_open { Tool.look } else { @hand.tool }

pub live can_take_back = @has_revocable_forgery and not @hand.is_forging()

// A browser that has never had a GPU gets no controls, but one that has lost it keeps them.
pub live has_controls = @has_gpu != false or @gpus_found > 0

// A hidden tab has no frames, so a GPU may go and another come between one frame and the next.
var gpus_found = 0

var has_revocable_forgery = false
var next_seed: u32? = none
var screen: HTMLCanvasElement? = none

// The pixel of the window that the hand was last over.
var pointer = (0.0, 0.0)

pub fn show_on(canvas: HTMLCanvasElement) { @screen = canvas }

pub fn toggle_pause() { @is_paused = not @is_paused }

pub fn toggle_hurry() { (@is_hurrying, @is_paused) = (not @is_hurrying, false) }

// The new forest isn't settled first, so the viewer can watch its borders being drawn.
pub fn start_over() {
  @next_seed = u32(Random.below(1_000_000))
  @hand.start_over()
  viewpoint.stop_following()
}

// Neither a stroke nor the following of a wolf goes on into the past.
pub fn look_back(entry: Entry?) {
  @hand.lift()
  viewpoint.stop_following()
  lookback.open(entry)
}

// An old map has no wolves to follow.
pub fn follow_at(place: Vec2) {
  if not lookback.is_open { viewpoint.follow_at(place) }
}

pub fn take_up(tool: Tool) { @hand.tool = tool }

pub fn choose_scent(pack: PackId?) { @hand.chosen_scent = pack }

pub fn press(x: F64, y: F64, is_finger: Bool = false) {
  @pointer = (x, y)
  @hand.press(viewpoint.camera.place_at(x, y), hesitates: is_finger)
  if is_finger { wait_for_second_finger() }
}

// The two fingers of a pinch seldom land together, and the first mustn't use the tool.
action wait_for_second_finger() {
  restart if running

  await sleep(200ms)
  @hand.confirm()
}

pub fn hover(x: F64, y: F64) {
  @pointer = (x, y)
  @hand.move(viewpoint.camera.place_at(x, y))
}

pub fn aim_by_keys() { @hand.aim(viewpoint.camera.aim()) }

// Only Rain and Forge have a ring under the pointer. Failing that, it's the keyboard's.
pub fn use_tool_at_ring() {
  if @tool == :look { return follow_at(viewpoint.camera.aim()) }
  if @hand.at is none { aim_by_keys() }
  @hand.tap()
}

pub fn take_back() { @hand.take_back() }

pub fn lift() { @hand.lift() }

pub fn leave() { @hand.leave() }

pub fn withdraw() { @hand.withdraw() }

// A browser may take its GPU away, as after a long sleep, and then have none for a while.
task find_gpu {
  loop {
    @has_gpu = await gpu.start()
    if @has_gpu == true {
      @gpus_found += 1
      await gpu.lost()
      @has_gpu = none
    }

    await sleep(2s)
  }
}

// The forest, its trees and its chronicle are locals, so that they outlive a lost GPU and no view
// has to watch them.
task play {
  run while @screen is some(canvas)

  // Settling takes about a second, so the page is given time to show itself first.
  await sleep(50ms)
  var forest = Forest.settled(first_seed), woods = woods_of(forest), chronicle = Chronicle(forest)
  while @has_gpu != true { await sleep(100ms) }
  await run_frames(canvas, edit forest, edit woods, edit chronicle)
}

fn woods_of(forest: Forest) -> List<Tree> { trees.plant(forest.packs.map(pack => pack.den)) }

fn ticks_in(seconds: F64) -> F64 {
  speed = if @is_paused or lookback.is_open or @has_gpu != true {
    0.0
  } else if @is_hurrying {
    hurried_speed
  } else {
    1.0
  }

  min(seconds * second * speed, most_ticks_a_frame)
}

// The frames go on without a GPU, so that the viewer's clicks and keys do what they always do.
fn run_frames(
  canvas: HTMLCanvasElement,
  edit forest: Forest,
  edit woods: List<Tree>,
  edit chronicle: Chronicle,
) {
  // `scenes_gpu` counts which GPU the scene was made on, and is none if it's of an old forest.
  var scene = Scene(forest, woods), scenes_gpu: Int? = @gpus_found
  var last_frame = await Window.next_frame()
  var lag = 0.0
  var reported = 0.0
  loop {
    now = await Window.next_frame()
    if @next_seed.take() is some(seed) {
      forest = Forest(seed)
      woods = woods_of(forest)
      chronicle = Chronicle(forest)
      scenes_gpu = none
      lookback.forget()

      // The old forest's entries mustn't stay on show, to be chosen, until the next report.
      @report = Report.of(forest, chronicle)
    }

    seconds = (now - last_frame) / 1000.0
    lag -= ticks_in(seconds)
    last_frame = now
    has_changed = advance(edit forest, edit chronicle, edit lag)
    @has_revocable_forgery = chronicle.has_revocable_forgery()
    lookback.keep(chronicle.atlas)
    if now - reported >= milliseconds_between_reports {
      (@report, reported) = (Report.of(forest, chronicle), now)
      @is_night = sky.night(F32(forest.ticks) / second) > 0.5
    }

    viewpoint.fit_to_window()
    viewpoint.keep_up(forest, F32(lag), seconds)

    // The view may have moved under a hand that's at rest.
    if @hand.is_on_keys {
      aim_by_keys()
    } else if @hand.at is not none {
      hover(@pointer.0, @pointer.1)
    }

    if @has_gpu != true { continue }

    if scenes_gpu != @gpus_found {
      (scene, scenes_gpu) = (Scene(forest, woods), @gpus_found)
    } else if has_changed {
      scene.update(forest)
    }

    graphics.resize_to_display(canvas)
    if lookback.map is some(map) {
      scene.draw_past(canvas, map, lookback.entry, forest, viewpoint.camera)
    } else {
      scene.draw(canvas, forest, @hand, viewpoint.followed?.wolf, viewpoint.camera, F32(lag))
    }
  }
}

// Applies the viewer's touch, and runs the ticks that are due. Returns whether the forest changed.
fn advance(edit forest: Forest, edit chronicle: Chronicle, edit lag: F64) -> Bool {
  claim Chronicle.record.calls.size == Forest.step.calls.size

  var has_changed = @hand.touch(edit forest, edit chronicle)
  while lag < 0.0 {
    forest.step()
    chronicle.record(forest)
    (lag, has_changed) = (lag + 1.0, true)
  }

  has_changed
}
