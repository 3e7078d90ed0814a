// What the viewer's pointer does to the forest.
import shading { Vec2 }
import ./forest { Forest }
import ./land
import ./roster { PackId }

pub table Tool | label: Str | hint: Str {
  look         | "Look"     | "Drag to move, scroll or pinch to zoom, and click a wolf to follow it."
  rain         | "Rain"     | "Hold to wash the scent away, and see who takes the ground."
  forge        | "Forge"    | "Leave a false mark in a pack's land, or drag out a whole false border."
}

// A forged border has a mark at every this many paces.
const forgery_spacing = 4

// `at` is where a stroke last forged a mark, and `pack` whose scent it began with.
data Forgery { pack: PackId, at: Vec2 }

// `trail` has the places that the pointer has pressed since the forest was last touched.
pub type Hand {
  pub tool: Tool = :look,
  pub chosen_scent: PackId? = none,
  pub readonly at: Vec2? = none,
  is_pressed: Bool = false,
  trail: List<Vec2> = [],
  forgery: Forgery? = none,
}

pub fn Hand.new() -> Hand { Hand {} }

pub fn Hand.press(edit self, at: Vec2) {
  (@is_pressed, @forgery) = (true, none)
  @move(at)
}

pub fn Hand.move(edit self, at: Vec2) {
  @at = at
  if @is_pressed { @trail.push(at) }
}

pub fn Hand.lift(edit self) { @is_pressed = false }

pub fn Hand.leave(edit self) { @at = none }

// Drops a stroke without acting on what's left of it.
pub fn Hand.withdraw(edit self) { (@is_pressed, @at, @trail) = (false, none, []) }

// The pack whose mark would be forged at a place. A stroke keeps the one that it began with.
pub fn Hand.scent_for(self, forest: Forest, at: Vec2) -> PackId {
  if @is_pressed and @forgery is some(forgery) { return forgery.pack }
  @chosen_scent else forest.rival_at(at)
}

// Does all that the pointer has asked for since the last call. Returns whether there was anything.
pub fn Hand.touch(edit self, edit forest: Forest) -> Bool {
  var places = replace(edit @trail, [])
  if @is_pressed and @at is some(held) { places.push(held) }
  for place in places {
    match @tool {
      :look => {}
      :rain => forest.rain_on(place)
      :forge => @forge_toward(place, edit forest)
    }
  }

  @tool != :look and not places.is_empty()
}

fn Hand.forge_toward(edit self, place: Vec2, edit forest: Forest) {
  if @forgery is none {
    pack = @scent_for(forest, place)
    forest.forge(pack, place)
    @forgery = Forgery { pack, at: place }
  }

  while edit @forgery is some(forgery) and not land.is_within(forgery.at, place, forgery_spacing) {
    forgery.at += land.toward(forgery.at, place) * forgery_spacing
    forest.forge(forgery.pack, forgery.at)
  }
}
