// What the viewer's pointer or keyboard does to the forest. A stroke is one click, drag or press of
// Enter, with any tool. A forgery is what a stroke lays while Forge is in hand.
import shading { Vec2 }
import ./chronicle { Chronicle }
import ./forest { Forest }
import ./land
import ./roster { PackId }

part proofs/taking_back

pub table Tool | label: Str | hint: Str {
  look         | "Look"     | "Drag to move, scroll or pinch to zoom, and click a wolf to follow it."
  rain         | "Rain"     | "Hold to wash the scent away, and see who takes the ground."
  forge        | "Forge"    | "Leave a false mark in a pack's land, or drag out a whole false border."
}

// A forged border has a mark at every this many paces.
const mark_spacing = 4

// Where the forgery that's under way last laid a mark, and whose scent it began with.
data Tip { pack: PackId, at: Vec2 }

// What the hand has been asked to do, by the tool and the scent that were then chosen. A gap parts
// one stroke from the next.
type Deed = gap | look | rain(at: Vec2) | forge(at: Vec2, scent: PackId?) | take_back

// `trail` has the deeds since the forest was last touched, which may be those of several strokes.
// `used` has the tools that have ever changed a forest.
pub type Hand {
  pub tool: Tool = :look,
  pub chosen_scent: PackId? = none,
  pub readonly at: Vec2? = none,
  pub readonly is_on_keys: Bool = false,
  pub readonly is_pressed: Bool = false,
  pub readonly used: Set<Tool> = Set(),
  is_hesitating: Bool = false,
  trail: List<Deed> = [],
  tip: Tip? = none,
}

pub fn Hand.new() -> Hand { Hand {} }

fn Hand.deed_at(self, at: Vec2) -> Deed {
  match @tool {
    :look => :look
    :rain => :rain(at)
    :forge => :forge(at, @chosen_scent)
  }
}

fn Hand.begin_stroke(edit self, at: Vec2) { @trail.extend([:gap, @deed_at(at)]) }

// A stroke that hesitates does nothing until it's confirmed or lifted, so that all of it can still
// be withdrawn.
pub fn Hand.press(edit self, at: Vec2, hesitates: Bool = false) {
  (@is_pressed, @is_hesitating, @at, @is_on_keys) = (true, hesitates, at, false)
  @begin_stroke(at)
}

pub fn Hand.move(edit self, at: Vec2) {
  (@at, @is_on_keys) = (at, false)
  if @is_pressed { @trail.push(@deed_at(at)) }
}

// The keyboard has the hand from now until the pointer is next used.
pub fn Hand.aim(edit self, at: Vec2) { (@at, @is_on_keys) = (at, true) }

// Uses the tool once, where the hand is.
pub fn Hand.tap(edit self) {
  if @at is some(at) { @begin_stroke(at) }
}

pub fn Hand.is_forging(self) -> Bool { @is_pressed and @tool == :forge }

// Asks for the newest forgery to be taken back, which may be one that's still in the trail.
pub fn Hand.take_back(edit self) {
  if not @is_forging() { @trail.push(:take_back) }
}

pub fn Hand.confirm(edit self) { @is_hesitating = false }

pub fn Hand.lift(edit self) { @is_pressed = false }

pub fn Hand.leave(edit self) {
  if not @is_on_keys { @at = none }
}

// Drops a stroke without acting on what's left of it.
pub fn Hand.withdraw(edit self) {
  if @is_pressed {
    start = @trail.find_last_where(deed => deed == :gap) else 0
    @trail = @trail[..start] + @trail[start..].filter(deed => deed == :take_back)
  }

  (@is_pressed, @at) = (false, none)
}

// Drops all that was meant for the old forest and hasn't reached it. A stroke that's still held
// goes on in the new one.
pub fn Hand.start_over(edit self) { @trail.retain(deed => deed == :gap) }

// The pack whose mark would be forged at a place. A forgery keeps the one that it began with.
pub fn Hand.scent_for(self, forest: Forest, at: Vec2) -> PackId {
  if @is_pressed and not @is_hesitating and @tip is some(tip) { return tip.pack }
  @chosen_scent else forest.rival_at(at)
}

// Does all that the pointer has asked for since the last call. Returns whether there was anything.
pub fn Hand.touch(edit self, edit forest: Forest, edit chronicle: Chronicle) -> Bool {
  if @is_pressed and @is_hesitating { return false }

  // A stroke that's held acts again where it is, and any other is over.
  var deeds = replace(edit @trail, [])
  if not @is_pressed { deeds.push(:gap) } else if @at is some(held) { deeds.push(@deed_at(held)) }

  for deed in deeds { @carry_out(deed, edit forest, edit chronicle) }
  deeds.any(deed => deed is not :gap | :look)
}

fn Hand.carry_out(edit self, deed: Deed, edit forest: Forest, edit chronicle: Chronicle) {
  // Anything but more forging ends a forgery.
  if deed is not :forge(_, _) {
    @tip = none
    chronicle.end_forgery()
  }

  match deed {
    :gap | :look => {}
    :rain(at) => {
      @used.add(:rain)
      forest.rain_on(at)
    }
    :forge(at, scent) => {
      @used.add(:forge)
      @forge_toward(land.inside(at, 0), scent, edit forest, edit chronicle)
    }
    :take_back => take_back(edit forest, edit chronicle)
  }
}

fn Hand.forge_toward(
  edit self,
  place: Vec2,
  scent: PackId?,
  edit forest: Forest,
  edit chronicle: Chronicle,
) {
  if @tip is none {
    pack = scent else forest.rival_at(place)
    forge(pack, place, edit forest, edit chronicle)
    @tip = Tip { pack, at: place }
  }

  while edit @tip is some(tip) and not land.is_within(tip.at, place, mark_spacing) {
    tip.at += land.toward(tip.at, place) * mark_spacing
    forge(tip.pack, tip.at, edit forest, edit chronicle)
  }
}

// Only the chronicle is told that the mark is a false one.
pub fn forge(pack: PackId, at: Vec2, edit forest: Forest, edit chronicle: Chronicle) {
  spec earlier = old chronicle.forgeries.marks
  claim forest.scent.marks.last() is some(mark) and every number: Int {
    chronicle.forgeries.marks.has(number) == (number == mark.number or earlier.has(number))
  }

  forest.forge(pack, at)
  chronicle.note_forged(forest.scent.marks.last() else panic("no mark was laid"))
}

// Takes the newest forgery off the snow and out of the chronicle, if it's revocable.
fn take_back(edit forest: Forest, edit chronicle: Chronicle) {
  spec newest = (old chronicle).forgeries.newest_revocable(old chronicle.now)
  claim if newest is some(first) {
    identical(forest.scent.marks, (old forest.scent.marks).filter(mark => mark.number < first))
  } else {
    identical(forest, old forest) and identical(chronicle, old chronicle)
  }

  // Each mark that stays is as forged or as true as it was, and none that's laid later is forged.
  claim if newest is not none {
    every number: Int {
      chronicle.forgeries.marks.has(number)
        == (number < forest.scent.laid and (old chronicle.forgeries.marks).has(number))
    }
  }

  first = chronicle.take_back() else return
  forest.take_back(first)
}
