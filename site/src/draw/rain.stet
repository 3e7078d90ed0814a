// How rain looks: the shadow of a cloud, with streaks falling through it and splashes below.
import gpu
import graphics { RenderPass, Texture }
import shading { Vec2, floor, fract, mix, noise, rgba, smoothstep, srgb, transparent, vec2 }
import ../land
import ../weather { Shower, shower_radius, shower_ticks }
import ./lens { Lens }
import ./shapes { cover, paint, scatter }

const gloom = srgb(0x1c3f80)
const water = srgb(0xdcecff)

const cloud_radius = shower_radius + 3

// A cloud's edge is soft, so a coarse map of them will do.
const lattice = land.Lattice(3)

// The clouds are painted on a map of the forest, so that a frame costs the same however many there
// are. A cell's x is its thickest cloud as the tick began, and its y as it ended. `showers` has
// those that have been painted, as they were at `tick`.
type Overcast {
  cells: List<Vec2> = List.filled(lattice.cell_count(), Vec2.zero()),
  showers: List<Shower> = [],
  tick: Int = 0,
}

// Only a tick thins a cloud. Until the next, just the new and renewed showers need painting.
fn Overcast.update(edit self, showers: [Shower], now: Int) {
  if now != @tick and not @showers.is_empty() { self = Overcast {} }
  for k, shower in showers {
    if @showers.get(k) != shower { @add(shower) }
  }

  (@showers, @tick) = (showers, now)
}

fn Overcast.add(edit self, shower: Shower) {
  cloud = vec2(thickness(shower.ticks_left), thickness(shower.ticks_left - 1))
  lattice.around(shower.at, cloud_radius, (cell, middle) => {
    inside = smoothstep(cloud_radius, shower_radius - 4, (middle - shower.at).length())
    @cells[cell] = @cells[cell].max(cloud * inside)
  })
}

fn thickness(ticks_left: Int) -> F32 { smoothstep(0, F32(shower_ticks) * 0.6, F32(ticks_left)) }

// The texture is the GPU's copy of the map.
pub type Clouds { overcast: Overcast = Overcast {}, texture: Texture }

pub fn Clouds.new() -> Clouds {
  Clouds { texture: graphics.create_writable_texture(lattice.columns, lattice.rows) }
}

pub fn Clouds.update(edit self, showers: [Shower], now: Int) {
  @overcast.update(showers, now)
  if showers.is_empty() { return }

  cells = gpu.Buffer.of(@overcast.cells)
  @texture.fill((column, row) => {
    cloud = cells.items()[row * lattice.columns + column]
    rgba(cloud.x, cloud.y, 0, 0)
  })
}

pub fn Clouds.draw(self, edit pass: RenderPass, lens: Lens) {
  if @overcast.showers.is_empty() { return }

  pass.fill_with_alpha(:premultiplied, pixel => {
    at = pixel.position_2d()
    billow = at * 0.2 + lens.time * 0.6
    ragged = (vec2(noise(billow), noise(billow + 40)) - 0.5) * 5
    cloud = @texture.sample((at + ragged) / land.size)
    wetness = mix(cloud.g, cloud.r, lens.lag)

    var color = transparent
    if wetness <= 0 { return color }

    paint(edit color, gloom, wetness * 0.8)
    paint(
      edit color,
      water,
      max(streaks(lens.on_screen(at), lens.time) * 0.55, splashes(at, lens) * 0.5) * wetness,
    )
    color
  })
}

// Streaks are measured in pixels, so they look alike at any zoom.
fn streaks(pixel: Vec2, time: F32) -> F32 {
  across = (pixel.x + pixel.y * 0.25) / 5
  lane = scatter(vec2(floor(across), 0))
  along = fract(pixel.y / 70 - time * (3 + lane.x * 2) + lane.y)
  smoothstep(0.22, 0.05, (fract(across) - 0.5).abs()) * smoothstep(0.68, 1, along)
}

fn splashes(at: Vec2, lens: Lens) -> F32 {
  cell = (at / 2.5).map(floor)
  luck = scatter(cell)
  spread = fract(lens.time * 1.6 + luck.x * 9)
  distance = ((at - (cell + 0.35 + luck * 0.3) * 2.5) * vec2(1, 1.5)).length()
  cover((distance - spread * 0.8).abs() - 0.03, lens.pixel) * (1 - spread)
}
