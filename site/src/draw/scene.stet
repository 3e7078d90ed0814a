// Draws the forest, from the ground up.
import browser
import gpu
import graphics { Frame, RenderPass }
import ../atlas { Survey }
import ../camera { Camera }
import ../entry { Entry }
import ../forest { Forest }
import ../hand { Hand }
import ../land { second }
import ../wolf { Wolf }
import ./colors
import ./deer
import ./dens
import ./ground
import ./kills
import ./lens { Lens }
import ./marks { Stain }
import ./old_map
import ./prints { Pawprints }
import ./rain { Clouds }
import ./rings
import ./sky
import ./territories { Wash }
import ./trees { Tree }
import ./wolves

// What the GPU keeps from one frame to the next.
pub type Scene {
  stains: gpu.Buffer<Stain>,
  deer: gpu.Buffer<deer.Figure>,
  prints: Pawprints,
  wash: Wash,
  clouds: Clouds,
  trees: gpu.Buffer<Tree>,
}

pub fn Scene.new(forest: Forest, woods: [Tree]) -> Scene {
  var scene = Scene {
    stains: marks.stains_of([]),
    deer: deer.figures_of([]),
    prints: Pawprints(),
    wash: Wash(),
    clouds: Clouds(),
    trees: gpu.Buffer.of(woods),
  }

  scene.update(forest)
  scene
}

// Call this when the forest has changed.
pub fn Scene.update(edit self, forest: Forest) {
  @stains = marks.stains_of(forest.scent.marks)
  @deer = deer.figures_of(forest.herd.deer)
  @prints.update(forest.tracks, forest.ticks)
  @wash.update(forest.tracks.patches)
  @clouds.update(forest.weather.showers, forest.ticks)
}

// The shaders' clock starts over once an hour, before an F32 gets too coarse for it.
const ticks_on_clock = 3600 * second

pub fn Scene.draw(
  self,
  canvas: HTMLCanvasElement,
  forest: Forest,
  hand: Hand,
  followed: Wolf?,
  camera: Camera,
  lag: F32,
) {
  frame = Frame(canvas)
  time = (F32(forest.ticks % ticks_on_clock) - lag) / second
  lens = lens_of(frame, camera, time, lag)
  frame.render_to_screen(colors.snow, (edit pass) => {
    pass.camera = lens.view
    @draw_ground(edit pass, lens, forest)
    @draw_standing(edit pass, lens, forest, followed)
    @clouds.draw(edit pass, lens)
    sky.shade(edit pass, lens)

    // What follows isn't dimmed by the night.
    wolves.draw_moonlit(edit pass, lens, forest, followed?.id, sky.night(time))
    marks.draw_glow(edit pass, lens, @stains, sky.night(time))
    rings.draw(edit pass, lens, rings.of_disputes(forest, lens) + rings.of_hand(hand, forest))
    if followed is some(wolf) {
      rings.draw(edit pass, lens, [rings.of_company(wolf, lens)])
    } else if hand.is_on_keys and hand.tool == :look {
      rings.draw(edit pass, lens, [rings.of_aim(camera)])
    }

    sky.draw_snowfall(edit pass, lens)
  })
}

// Draws an old map, by daylight, under the forest's borders as they are today.
pub fn Scene.draw_past(
  self,
  canvas: HTMLCanvasElement,
  survey: Survey,
  ringed: Entry?,
  forest: Forest,
  camera: Camera,
) {
  frame = Frame(canvas)
  lens = lens_of(frame, camera, 0, 0)
  frame.render_to_screen(colors.snow, (edit pass) => {
    pass.camera = lens.view
    old_map.draw_land(edit pass, lens, survey)
    trees.draw_shadows(edit pass, @trees)
    dens.draw(edit pass, lens, survey.dens)
    trees.draw(edit pass, lens, @trees)
    old_map.draw_borders(edit pass, lens, forest.tracks.patches)
    if ringed is some(entry) { rings.draw(edit pass, lens, rings.of_ground(entry, lens)) }
  })
}

fn lens_of(frame: Frame, camera: Camera, time: F32, lag: F32) -> Lens {
  view = camera.view()
  Lens {
    view,
    pixel: view.size.y / F32(frame.height),
    farness: camera.paces_per_pixel(),
    time,
    lag,
  }
}

fn Scene.draw_ground(self, edit pass: RenderPass, lens: Lens, forest: Forest) {
  pass.fill(pixel => {
    at = pixel.position_2d()
    @wash.over(ground.color_at(at, lens), at, lens)
  })

  @prints.draw(edit pass, lens)
  trees.draw_shadows(edit pass, @trees)
  marks.draw(edit pass, lens, @stains)
  kills.draw(edit pass, lens, forest)
}

fn Scene.draw_standing(self, edit pass: RenderPass, lens: Lens, forest: Forest, followed: Wolf?) {
  dens.draw(edit pass, lens, forest.packs.map(pack => pack.den))
  trees.draw(edit pass, lens, @trees)
  deer.draw(edit pass, lens, @deer)
  wolves.draw(edit pass, lens, forest, followed?.id)
  kills.draw_ravens(edit pass, lens, forest)
}
