// The deer. Each one hurries over trodden ground and lingers on clean snow, and that's enough to
// gather them along the borders.
import shading { Vec2, mix, vec2 }
import ./dice { Dice }
import ./land { second }
import ./pasture { Pasture }
import ./tracks { Patch }

pub const deer_count = 30_000

// These are in paces a tick.
const grazing_pace: F32 = 0.06
const trotting_pace: F32 = 0.36
const fleeing_pace: F32 = 0.8

// The deer are counted, and the ground is surveyed, once in this many ticks.
const survey_interval = 5

// `heading` has a length of 1.0. `daring` is for how many more ticks it will ignore tracks. Each
// deer senses the ground a little way off, by its own `bias`, or they would all crowd onto one
// spot.
pub data Deer { at: Vec2, heading: Vec2, bias: Vec2, pace: F32 = 0, daring: i32 = 0 }

pub type DeerId = Int where 0 <= it < deer_count

pub type Herd { pub readonly deer: List<Deer>, pasture: Pasture, ticks: Int = 0 }
  claim @deer.size == deer_count

pub fn Herd.new(edit dice: Dice) -> Herd {
  var deer = List<Deer>()
  for _ in 0..deer_count {
    at = vec2(dice.roll(), dice.roll()) * land.size
    deer.push(Deer {
      at,
      heading: dice.direction(),
      bias: dice.direction() * dice.roll().sqrt() * 2.6,
    })
  }

  Herd { deer, pasture: Pasture() }
}

pub fn Herd.step(edit self, patches: [Patch], wolves: [Vec2], edit dice: Dice) {
  if @ticks % survey_interval == 0 {
    @pasture.forget_deer()
    for id, deer in @deer { @pasture.count(id, deer.at, deer.heading) }
    @pasture.survey(patches)
  }

  @ticks += 1
  @pasture.watch(wolves)
  for edit deer in @deer {
    if @pasture.wolf_near(deer.at) is some(wolf) {
      deer.flee(wolf)
    } else {
      deer.browse(@pasture, edit dice)
    }

    deer.walk()
  }
}

// One of the deer within `distance`, and about the nearest. It's none if they've all just arrived.
pub fn Herd.deer_near(self, at: Vec2, distance: F32) -> DeerId? {
  seen = @pasture.deer_around(at, distance)
  nearest = try seen.min_by(id => (@deer[id].at - at).length_squared())
  if land.is_within(@deer[nearest].at, at, distance) { nearest } else { none }
}

// For each deer that's killed, a fawn is born beside another.
pub fn Herd.replace_with_fawn(edit self, killed: DeerId, edit dice: Dice) {
  mother = (killed + dice.pick(1, deer_count - 1)) % deer_count
  @deer[killed] = Deer { ..@deer[mother], bias: @deer[killed].bias, daring: 0 }
}

fn Deer.flee(edit self, wolf: Vec2) {
  @steer(land.toward(wolf, @at) * 0.7)
  (@pace, @daring) = (mix(@pace, fleeing_pace, 0.3), 0)
}

fn Deer.browse(edit self, pasture: Pasture, edit dice: Dice) {
  whim = vec2(dice.roll() - 0.5, dice.roll() - 0.5)

  if @daring > 0 {
    @daring -= 1
    @steer(whim * 0.3)
    @pace = mix(@pace, grazing_pace * 3, 0.1)
    return
  }

  // Now and then one strays after fresh browse, and it's those that the wolves catch.
  if dice.chance(0.00015) { @daring = 14 * second }
  feel = pasture.feel_at(@at + @bias + whim * 2)
  @steer(feel.pull + whim * 0.3)
  @pace = mix(@pace, mix(grazing_pace, trotting_pace, feel.unease * feel.unease), 0.15)
}

fn Deer.steer(edit self, pull: Vec2) { @heading = (@heading + pull).normalize() else @heading }

// A deer that comes to the forest's edge turns round.
fn Deer.walk(edit self) {
  @at += @heading * @pace
  if @at.x < 1 { @heading.x = @heading.x.abs() }
  if @at.y < 1 { @heading.y = @heading.y.abs() }
  if @at.x > land.size.x - 1 { @heading.x = -@heading.x.abs() }
  if @at.y > land.size.y - 1 { @heading.y = -@heading.y.abs() }
  @at = land.inside(@at, 0)
}
