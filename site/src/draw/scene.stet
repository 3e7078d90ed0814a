// Draws the forest, from the ground up.
import browser
import gpu
import graphics { Frame }
import shading { Camera2d }
import ../forest { Forest }
import ../land { second }
import ./colors
import ./ground
import ./lens { Lens }
import ./marks { Stain }
import ./wolves

// What the GPU keeps from one frame to the next.
pub type Scene { stains: gpu.Buffer<Stain> }

pub fn Scene.new(forest: Forest) -> Scene { Scene { stains: marks.stains_of(forest.scent.marks) } }

// Call this when the forest has changed.
pub fn Scene.update(edit self, forest: Forest) { @stains = marks.stains_of(forest.scent.marks) }

// The shaders' clock starts over once an hour, before an F32 gets too coarse for it.
const ticks_on_clock = 3600 * second

pub fn Scene.draw(self, canvas: HTMLCanvasElement, forest: Forest, view: Camera2d, lag: F32) {
  frame = Frame(canvas)
  time = (F32(forest.ticks % ticks_on_clock) - lag) / second
  lens = Lens { view, pixel: view.size.y / F32(frame.height), time, lag }
  frame.render_to_screen(colors.snow, (edit pass) => {
    pass.camera = view
    pass.fill(pixel => ground.color_at(pixel.position_2d(), lens))
    marks.draw(edit pass, lens, @stains)
    wolves.draw(edit pass, lens, forest.packs)
  })
}
