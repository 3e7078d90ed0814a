// The page's state, and the loop that moves the forest and draws it.
import browser
import gpu
import graphics
import shading { Vec2 }
import ./chronicle { Chronicle }
import ./draw/scene { Scene }
import ./draw/sky
import ./draw/trees { Tree }
import ./entry { Entry }
import ./forest { Forest }
import ./hand { Hand, Tool }
import ./land { second }
import ./lookback
import ./report { Report }
import ./roster { PackId }
import ./viewpoint

// A hidden tab gets no frames, and a slow machine mustn't fall further behind with each one.
const most_ticks_a_frame = 3.0

const hurried_speed = 4.0
const milliseconds_between_reports = 240.0
const time_between_tries = 2s

pub const first_seed: u32 = 1

// A browser that has never had a GPU gets no controls, but one that has lost it keeps them.
pub table GpuStatus | has_controls: Bool | has_notice: Bool {
  awaited           | true               | false
  absent            | false              | true
  ready             | true               | false
  just_lost         | true               | false
  still_lost        | true               | true
}

pub var gpu_status = GpuStatus.awaited
pub var report = Report {}
pub var is_night = false
pub var hand = Hand()
pub var is_paused = Window.matches_media("(prefers-reduced-motion: reduce)")
pub var is_hurrying = false

// While the viewer looks back, the pointer only moves the view, whichever tool is in hand.
pub live tool = if lookback.is_open { Tool.look } else { @hand.tool }

pub live can_take_back = @has_revocable_forgery and not @hand.is_forging()

// A scene is of one world, on one GPU. A hidden tab has no frames, so a GPU may go and another come
// between one frame and the next.
var needs_new_scene = false

var has_revocable_forgery = false
var reported_at = 0.0
var next_seed: u32? = none
var screen: HTMLCanvasElement? = none

// The pixel of the window that the hand was last over.
var pointer = (0.0, 0.0)

pub fn show_on(canvas: HTMLCanvasElement) { @screen = canvas }

pub fn toggle_pause() { @is_paused = not @is_paused }

pub fn toggle_hurry() { (@is_hurrying, @is_paused) = (not @is_hurrying, false) }

// The new forest isn't settled first, so the viewer can watch its borders being drawn.
pub fn start_over() {
  @next_seed = u32(Random.below(1_000_000))
  @hand.start_over()
  viewpoint.stop_following()
}

// Neither a stroke nor the following of a wolf goes on into the past.
pub fn look_back(entry: Entry?) {
  @hand.lift()
  viewpoint.stop_following()
  lookback.open(entry)
}

// An old map has no wolves to follow.
pub fn follow_at(place: Vec2) {
  if not lookback.is_open { viewpoint.follow_at(place) }
}

pub fn take_up(tool: Tool) { @hand.tool = tool }

pub fn choose_scent(pack: PackId?) { @hand.chosen_scent = pack }

pub fn press(x: F64, y: F64, is_finger: Bool = false) {
  @pointer = (x, y)
  @hand.press(viewpoint.camera.place_at(x, y), hesitates: is_finger)
  if is_finger { wait_for_second_finger() }
}

// The two fingers of a pinch seldom land together, and the first mustn't use the tool.
action wait_for_second_finger() {
  restart if running

  await sleep(200ms)
  @hand.confirm()
}

pub fn hover(x: F64, y: F64) {
  @pointer = (x, y)
  @hand.move(viewpoint.camera.place_at(x, y))
}

pub fn aim_by_keys() { @hand.aim(viewpoint.camera.aim()) }

// Only Rain and Forge have a ring under the pointer. Failing that, it's the keyboard's.
pub fn use_tool_at_ring() {
  if @tool == :look { return follow_at(viewpoint.camera.aim()) }
  if @hand.at is none { aim_by_keys() }
  @hand.tap()
}

pub fn take_back() { @hand.take_back() }

pub fn lift() { @hand.lift() }

pub fn leave() { @hand.leave() }

pub fn withdraw() { @hand.withdraw() }

// A browser may take its GPU away, as after a long sleep, and then have none for a while.
task find_gpu {
  await start_gpu(meanwhile: :absent)
  loop {
    await gpu.lost()
    @gpu_status = :just_lost
    await sleep(time_between_tries)
    await start_gpu(meanwhile: :still_lost)
  }
}

fn start_gpu(meanwhile: GpuStatus) {
  while not await gpu.start() {
    @gpu_status = meanwhile
    await sleep(time_between_tries)
  }

  (@gpu_status, @needs_new_scene) = (:ready, true)
}

// All that starting over replaces.
data World { forest: Forest, woods: List<Tree>, chronicle: Chronicle }

fn World.of(take forest: Forest) -> World {
  woods = trees.plant(forest.packs.map(pack => pack.den))
  World { woods, chronicle: Chronicle(forest), forest }
}

// The world is a local, so that it outlives a lost GPU and no view has to watch it.
task play {
  run while @screen is some(canvas)

  // Settling takes about a second, so the page is given time to show itself first.
  await sleep(50ms)
  var world = World.of(Forest.settled(first_seed))
  while @gpu_status != :ready { await sleep(100ms) }
  await run_frames(canvas, edit world)
}

// The frames go on without a GPU, so that the viewer's clicks and keys do what they always do.
// `lag` is the part of a tick by which the picture is behind the forest.
fn run_frames(canvas: HTMLCanvasElement, edit world: World) {
  var scene = new_scene(world)
  var last_frame = await Window.next_frame()
  var lag = 0.0
  loop {
    now = await Window.next_frame()
    seconds = (now - replace(edit last_frame, now)) / 1000.0
    if @next_seed.take() is some(seed) { renew(edit world, seed) }

    lag -= ticks_in(seconds)
    has_changed = advance(edit world, edit lag)
    tell_views(world, now)
    move_view(world.forest, F32(lag), seconds)
    if @gpu_status != :ready { continue }

    if @needs_new_scene {
      scene = new_scene(world)
    } else if has_changed {
      scene.update(world.forest)
    }

    draw(canvas, scene, world.forest, F32(lag))
  }
}

fn renew(edit world: World, seed: u32) {
  world = World.of(Forest(seed))
  @needs_new_scene = true
  lookback.forget()

  // The old forest's entries mustn't stay on show, to be chosen, until the next report.
  @report = Report.of(world.forest, world.chronicle)
}

fn ticks_in(seconds: F64) -> F64 {
  speed = if @is_paused or lookback.is_open or @gpu_status != :ready {
    0.0
  } else if @is_hurrying {
    hurried_speed
  } else {
    1.0
  }

  min(seconds * second * speed, most_ticks_a_frame)
}

// Applies the viewer's touch, and runs the ticks that are due. Returns whether the forest changed.
fn advance(edit world: World, edit lag: F64) -> Bool {
  claim Chronicle.record.calls.size == Forest.step.calls.size

  var has_changed = @hand.touch(edit world.forest, edit world.chronicle)
  while lag < 0.0 {
    world.forest.step()
    world.chronicle.record(world.forest)
    (lag, has_changed) = (lag + 1.0, true)
  }

  has_changed
}

// A report is too much work for every frame.
fn tell_views(world: World, now: F64) {
  @has_revocable_forgery = world.chronicle.has_revocable_forgery()
  lookback.keep(world.chronicle.atlas)
  if now - @reported_at >= milliseconds_between_reports {
    (@report, @reported_at) = (Report.of(world.forest, world.chronicle), now)
    @is_night = sky.night(F32(world.forest.ticks) / second) > 0.5
  }
}

fn move_view(forest: Forest, lag: F32, seconds: F64) {
  viewpoint.fit_to_window()
  viewpoint.keep_up(forest, lag, seconds)

  // The view may have moved under a hand that's at rest.
  if @hand.is_on_keys {
    aim_by_keys()
  } else if @hand.at is not none {
    hover(@pointer.0, @pointer.1)
  }
}

fn new_scene(world: World) -> Scene {
  @needs_new_scene = false
  Scene(world.forest, world.woods)
}

fn draw(canvas: HTMLCanvasElement, scene: Scene, forest: Forest, lag: F32) {
  graphics.resize_to_display(canvas)
  if lookback.map is some(map) {
    scene.draw_past(canvas, map, lookback.entry, forest, viewpoint.camera)
  } else {
    scene.draw(canvas, forest, @hand, viewpoint.followed?.wolf, viewpoint.camera, lag)
  }
}
