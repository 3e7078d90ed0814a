// All that the keyboard can do, and which sheet is open. The list of commands fills the help too.
import extra/gestures
import widgets/shortcuts { Command }
import ../entry { Entry, ground_radius }
import ../lookback
import ../session
import ../viewpoint

pub type Action =
  | look
  | rain
  | forge
  | take_back
  | pause
  | hurry
  | stop_following
  | packs
  | chronicle
  | look_back
  | back_to_now
  | help

pub const all: List<Command<Action>> = [
  Command { id: :look, label: "Look", keys: "l" },
  Command { id: :rain, label: "Rain", keys: "r" },
  Command { id: :forge, label: "Forge", keys: "f" },
  Command { id: :take_back, label: "Take back a forgery", keys: "u" },
  Command { id: :pause, label: "Pause", keys: "p" },
  Command { id: :hurry, label: "Fast forward", keys: "s" },
  Command { id: :stop_following, label: "Stop following a wolf", keys: "escape" },
  Command { id: :packs, label: "The packs", keys: "t" },
  Command { id: :chronicle, label: "The chronicle", keys: "c" },
  Command { id: :look_back, label: "Look back", keys: "b" },
  Command { id: :back_to_now, label: "Back to now", keys: "escape" },
  Command { id: :help, label: "How the forest works", keys: "?" },
]

pub type Sheet = standings | chronicle | help

pub live available = all.filter(command => works_now(command.id))

pub var sheet: Sheet? = none
var listener = shortcuts.Listener()

// Whether Enter has gone down on the forest since that took the focus. If not, any repeats are of a
// press that was meant for a button.
var is_enter_on_forest = false

pub fn open(sheet: Sheet) { @sheet = sheet }

pub fn close() { @sheet = none }

pub fn look_back() {
  session.look_back(none)
  Window.focus("timeline")
}

// This many pixels of the window are kept clear for the timeline's panel.
const panel_room = 170.0

pub fn choose(entry: Entry) {
  close()
  session.look_back(entry)
  (top, bottom) = if lookback.is_panel_on_top { (panel_room, 0.0) } else { (0.0, panel_room) }
  viewpoint.frame(entry.at, ground_radius, top, bottom)
  Window.focus("timeline")
}

pub fn back_to_now() {
  lookback.close()
  Window.focus("forest")
}

// Nothing that would touch the forest or its pace works while the viewer looks back.
fn works_now(action: Action) -> Bool {
  match action {
    :chronicle | :look_back | :help => true
    :back_to_now => lookback.is_open
    else => not lookback.is_open
  }
}

pub fn press(event: KeyEvent) {
  action = @listener.press(event, @available) else return
  if event.repeat { return }

  match action {
    :look => session.take_up(:look)
    :rain => session.take_up(:rain)
    :forge => session.take_up(:forge)
    :take_back => session.take_back()
    :pause => session.toggle_pause()
    :hurry => session.toggle_hurry()
    :stop_following => viewpoint.stop_following()
    :packs => open(:standings)
    :chronicle => open(:chronicle)
    :look_back => look_back()
    :back_to_now => back_to_now()
    :help => open(:help)
  }
}

// With the focus on the forest, the arrows move the ring and the view, + and - zoom, and Enter uses
// the tool at the ring. An arrow takes the ring from a pointer, unless that's being held down.
pub fn press_on_forest(event: KeyEvent) {
  if event.key == "Enter" { return press_enter(event.repeat) }

  motion = gestures.key(event, viewpoint.camera.width, viewpoint.camera.height) else return
  if lookback.is_open { return viewpoint.move(motion) }

  is_aiming = motion.scale == 1.0 and not session.hand.is_pressed
  if is_aiming { viewpoint.nudge(motion) } else { viewpoint.move(motion) }
  if is_aiming or session.hand.is_on_keys or session.hand.at is none { session.aim_by_keys() }
}

// Only rain goes on for as long as Enter is held.
fn press_enter(is_repeat: Bool) {
  if not is_repeat { @is_enter_on_forest = true }
  if not is_repeat or (@is_enter_on_forest and session.tool == :rain) { session.use_tool_at_ring() }
}

pub fn leave_forest() { @is_enter_on_forest = false }

// At each repeat of a letter, a select would go on to the next name that begins with it.
pub fn press_on_select(event: KeyEvent) {
  if event.repeat and event.key.char_count() == 1 { event.prevent_default() }
}
