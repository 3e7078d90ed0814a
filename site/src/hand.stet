// What the viewer's pointer or keyboard does to the forest. A stroke is one click, drag or press of
// Enter, with any tool. A forgery is what a stroke lays while Forge is in hand.
import shading { Vec2 }
import ./chronicle { Chronicle }
import ./forest { Forest }
import ./land
import ./roster { PackId }

part proofs/taking_back

pub table Tool | label: Str | hint: Str {
  look         | "Look"     | "Drag to move, scroll or pinch to zoom, and click a wolf to follow it."
  rain         | "Rain"     | "Hold to wash the scent away, and see who takes the ground."
  forge        | "Forge"    | "Leave a false mark in a pack's land, or drag out a whole false border."
}

// A forged border has a mark at every this many paces.
const mark_spacing = 4

// Where the forgery that's under way last laid a mark, and whose scent it began with.
data Tip { pack: PackId, at: Vec2 }

// A place that the pointer has pressed, and the tool and the scent that were then chosen.
data Dab { tool: Tool, scent: PackId?, at: Vec2, begins_stroke: Bool }

type Deed = dab(Dab) | take_back

// `trail` has the deeds since the forest was last touched, which may be those of several strokes.
// `used` has the tools that have ever changed a forest.
pub type Hand {
  pub tool: Tool = :look,
  pub chosen_scent: PackId? = none,
  pub readonly at: Vec2? = none,
  pub readonly is_on_keys: Bool = false,
  pub readonly is_pressed: Bool = false,
  pub readonly used: Set<Tool> = Set(),
  is_hesitating: Bool = false,
  trail: List<Deed> = [],
  tip: Tip? = none,
}

pub fn Hand.new() -> Hand { Hand {} }

fn Hand.dab(self, at: Vec2, begins_stroke: Bool = false) -> Deed {
  :dab(Dab { tool: @tool, scent: @chosen_scent, at, begins_stroke })
}

// A stroke that hesitates does nothing until it's confirmed or lifted, so that all of it can still
// be withdrawn.
pub fn Hand.press(edit self, at: Vec2, hesitates: Bool = false) {
  (@is_pressed, @is_hesitating, @at, @is_on_keys) = (true, hesitates, at, false)
  @trail.push(@dab(at, begins_stroke: true))
}

pub fn Hand.move(edit self, at: Vec2) {
  (@at, @is_on_keys) = (at, false)
  if @is_pressed { @trail.push(@dab(at)) }
}

// The keyboard has the hand from now until the pointer is next used.
pub fn Hand.aim(edit self, at: Vec2) { (@at, @is_on_keys) = (at, true) }

// Uses the tool once, where the hand is.
pub fn Hand.tap(edit self) {
  if @at is some(at) { @trail.push(@dab(at, begins_stroke: true)) }
}

pub fn Hand.is_forging(self) -> Bool { @is_pressed and @tool == :forge }

// Asks for the newest forgery to be taken back, which may be one that's still in the trail.
pub fn Hand.take_back(edit self) {
  if not @is_forging() { @trail.push(:take_back) }
}

pub fn Hand.confirm(edit self) { @is_hesitating = false }

pub fn Hand.lift(edit self) { @is_pressed = false }

pub fn Hand.leave(edit self) {
  if not @is_on_keys { @at = none }
}

// Drops a stroke without acting on what's left of it.
pub fn Hand.withdraw(edit self) {
  if @is_pressed {
    start = @trail.find_last_where(deed => deed is :dab(dab) and dab.begins_stroke) else 0
    @trail = @trail[..start] + @trail[start..].filter(deed => deed == :take_back)
  }

  (@is_pressed, @at) = (false, none)
}

// Drops all that was meant for the old forest and hasn't reached it. A stroke that's still held
// goes on in the new one, but mustn't be joined to the stroke before it.
pub fn Hand.start_over(edit self) {
  if @trail.any(deed => deed is :dab(dab) and dab.begins_stroke) { @tip = none }
  @trail.clear()
}

// The pack whose mark would be forged at a place. A forgery keeps the one that it began with.
pub fn Hand.scent_for(self, forest: Forest, at: Vec2) -> PackId {
  if @is_pressed and not @is_hesitating and @tip is some(tip) { return tip.pack }
  @chosen_scent else forest.rival_at(at)
}

// Does all that the pointer has asked for since the last call. Returns whether there was anything.
pub fn Hand.touch(edit self, edit forest: Forest, edit chronicle: Chronicle) -> Bool {
  if @is_pressed and @is_hesitating { return false }

  var deeds = replace(edit @trail, [])
  if @is_pressed and @at is some(held) { deeds.push(@dab(held)) }
  for deed in deeds {
    if deed is not :dab(dab) or dab.begins_stroke or dab.tool != :forge {
      @tip = none
      chronicle.end_forgery()
    }

    :dab(dab) = deed else {
      take_back(edit forest, edit chronicle)
      continue
    }

    if dab.tool != :look { @used.add(dab.tool) }
    match dab.tool {
      :look => {}
      :rain => forest.rain_on(dab.at)
      :forge => @forge_toward(dab, edit forest, edit chronicle)
    }
  }

  if not @is_pressed { chronicle.end_forgery() }
  deeds.any(deed => deed is not :dab(dab) or dab.tool != :look)
}

fn Hand.forge_toward(edit self, dab: Dab, edit forest: Forest, edit chronicle: Chronicle) {
  place = land.inside(dab.at, 0)
  if @tip is none {
    pack = dab.scent else forest.rival_at(place)
    forge(pack, place, edit forest, edit chronicle)
    @tip = Tip { pack, at: place }
  }

  while edit @tip is some(tip) and not land.is_within(tip.at, place, mark_spacing) {
    tip.at += land.toward(tip.at, place) * mark_spacing
    forge(tip.pack, tip.at, edit forest, edit chronicle)
  }
}

// Only the chronicle is told that the mark is a false one.
pub fn forge(pack: PackId, at: Vec2, edit forest: Forest, edit chronicle: Chronicle) {
  spec earlier = old chronicle.forgeries.marks
  claim forest.scent.marks.last() is some(mark) and every number: Int {
    chronicle.forgeries.marks.has(number) == (number == mark.number or earlier.has(number))
  }

  forest.forge(pack, at)
  chronicle.note_forged(forest.scent.marks.last() else panic("no mark was laid"))
}

// Takes the newest forgery off the snow and out of the chronicle, unless time has run on it.
fn take_back(edit forest: Forest, edit chronicle: Chronicle) {
  spec newest = (old chronicle).forgeries.newest_unsmelled(old chronicle.now)
  claim if newest is some(first) {
    identical(forest.scent.marks, (old forest.scent.marks).filter(mark => mark.number < first))
  } else {
    identical(forest, old forest) and identical(chronicle, old chronicle)
  }

  // Each mark that stays is as forged or as true as it was, and none that's laid later is forged.
  claim if newest is not none {
    every number: Int {
      chronicle.forgeries.marks.has(number)
        == (number < forest.scent.laid and (old chronicle.forgeries.marks).has(number))
    }
  }

  first = chronicle.take_back() else return
  forest.take_back(first)
}
