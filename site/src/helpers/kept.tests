// Helpers for the tests that use the tools and read the chronicle without the page.
import shading { Vec2, vec2 }
import ../chronicle { Chronicle }
import ../entry { Entry, area_text, time_text }
import ../forest { Forest }
import ../hand { Hand, Tool }
import ../land { second }
import ../roster { PackId }

// A forest, the chronicle that's being kept of it, and the viewer's hand.
pub data Kept { forest: Forest, chronicle: Chronicle, hand: Hand = Hand() }

pub fn Kept.of(take forest: Forest) -> Kept { Kept { chronicle: Chronicle(forest), forest } }

pub fn opening() -> Kept { Kept.of(Forest.settled(1)) }

pub fn Kept.tick(edit self) {
  @touch()
  @forest.step()
  @chronicle.record(@forest)
}

pub fn Kept.run_to(edit self, minutes: Int, seconds: Int) {
  while @chronicle.now < (minutes * 60 + seconds) * second { @tick() }
}

// Lets the hand do what it has been asked to, as the page does at each frame.
pub fn Kept.touch(edit self) { _ = @hand.touch(edit @forest, edit @chronicle) }

pub fn Kept.click(edit self, scent: PackId, at: Vec2) {
  (@hand.tool, @hand.chosen_scent) = (:forge, scent)
  @hand.press(at)
  @hand.lift()
  @touch()
}

// Drags a tool east for some paces, and leaves the pointer held. No frame comes meanwhile.
pub fn Kept.drag_east(edit self, tool: Tool, x: u8, y: u8, paces: u8) {
  @hand.tool = tool
  @hand.press(vec2(F32(x), F32(y)))
  @hand.move(vec2(F32(x) + F32(paces), F32(y)))
}

pub fn Kept.press_enter(edit self, tool: Tool, at: Vec2) {
  @hand.tool = tool
  @hand.aim(at)
  @hand.tap()
}

pub fn Kept.take_back(edit self) {
  @hand.take_back()
  @touch()
}

// The entries that are about a forgery, which have to be just those that narrowing would pick.
pub fn Kept.lines_on_forgeries(self) -> List<Text> {
  entries = @chronicle.entries.filter(entry => entry.event is not :dispute(_, _, false))
  expect @chronicle.entries.filter(entry => entry.is_about(:forgeries)) == entries

  entries.map(line_of)
}

pub fn line_of(entry: Entry) -> Text {
  heading = "{time_text(entry.time)}, {entry.text()}."
  :dispute(rival, change, is_forged) = entry.event else return heading
  ours = "{roster.name(entry.pack)} {area_text(change.pack)}"
  theirs = "{roster.name(rival)} {area_text(change.rival)}"
  "{heading} {ours}, {theirs}.{if is_forged { " Your forgery." } else { "" }}"
}
