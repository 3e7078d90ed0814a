// How pawprints look. There are too many to send at each tick, so the GPU keeps a ring of them, and
// new ones replace the oldest.
import gpu
import graphics { RenderPass }
import shading { Rgb, Vec2, black, mix, smoothstep, srgb, vec2 }
import ../tracks { Print, Tracks, lattice, print_lifetime }
import ./batch { Corner }
import ./colors
import ./lens { Lens }
import ./shapes { cover, disc }

const capacity = 140_000
const radius: F32 = 0.36
const mud = srgb(0x6b4423)

// `made` is the tick plus the patch's wear, as they were when the print was made. That wraps round,
// and the print's age is still by how much it has grown.
data Paw { at: Vec2, heading: Vec2, color: Rgb, patch: u32, made: u32, age: u32 = 0 }

// `next` is the slot that will be filled next. Prints made up to `tick` have been sent.
pub type Pawprints { paws: gpu.Buffer<Paw>, next: Size = 0, tick: Int = -1 }

pub fn Pawprints.new() -> Pawprints {
  // A print with no heading has no size, and so isn't seen.
  unused = Paw { at: Vec2.zero(), heading: Vec2.zero(), color: black, patch: 0, made: 0 }
  Pawprints { paws: gpu.Buffer.filled_by(capacity, _ => unused) }
}

pub fn Pawprints.update(edit self, tracks: Tracks, now: Int) {
  @catch_up(tracks.prints, now)
  (wear, tick) = (gpu.Buffer.of(tracks.wear), u32.wrap(now))
  @paws.each((_, edit paw) => { paw.age = tick +% wear.items()[paw.patch] -% paw.made })
}

fn Pawprints.catch_up(edit self, prints: Deque<Print>, now: Int) {
  var first = prints.size
  while first > 0 and prints[first - 1].tick > @tick and prints.size - first < capacity {
    first -= 1
  }

  @tick = now
  if first == prints.size { return }

  fresh = gpu.Buffer.of(List.filled_by(prints.size - first, k => paw_of(prints[first + k])))
  (start, count) = (i32(@next), i32(fresh.size))
  @paws.each((slot, edit paw) => {
    k = (i32.wrap(slot) -% start +% capacity) % capacity
    if 0 <= k < count and fresh.items().get(k) is some(latest) { paw = latest }
  })

  @next = (@next + fresh.size) % capacity
}

fn paw_of(print: Print) -> Paw {
  color = mud.mix(colors.dark(print.pack), 0.45)
  Paw {
    at: print.at,
    heading: print.heading,
    color,
    patch: u32(lattice.cell_of(print.at)),
    made: u32.wrap(print.tick) +% print.wear,
  }
}

pub fn Pawprints.draw(self, edit pass: RenderPass, lens: Lens) {
  // From afar a print is drawn larger and fainter, so that it doesn't fall between the pixels.
  reach = max(radius, lens.pixel * 1.2)
  batch.draw(
    edit pass,
    lens,
    @paws,
    :ignore,
    (paw, point) => {
      if paw.age > print_lifetime or not lens.sees(paw.at, reach) { return none }

      Corner { at: paw.at + point.rotate(paw.heading) * reach, point }
    },
    (paw, point) => {
      freshness = 1 - F32(paw.age) / print_lifetime
      sharp = cover(outline(point), lens.pixel / reach)
      blurred = smoothstep(1, 0.3, point.length()) * min(radius / reach, 0.8)
      shape = mix(sharp, blurred, smoothstep(0.12, 0.3, lens.pixel))
      depth = smoothstep(0, 0.7, freshness) * (0.42 + freshness.powi(12) * 0.45)
      paw.color.opaque() * (shape * depth)
    },
  )
}

// A pad and four toes, which point along x.
fn outline(point: Vec2) -> F32 {
  half = vec2(point.x, point.y.abs())
  pad = min(disc(half, vec2(-0.5, 0.17), 0.3), disc(half, vec2(-0.27, 0), 0.3))
  min(pad, min(disc(half, vec2(0.58, 0.25), 0.22), disc(half, vec2(0.12, 0.6), 0.21)))
}
