// The canvas, and what the pointer does on it.
import browser
import extra/gestures
import ../session
import ../viewpoint
import ./commands

pub view ForestView() {
  var pointers = gestures.Pointers()

  // With a tool in hand, the view is moved by another button, or by two fingers.
  var is_using_tool = false

  fn press(event: PointerEvent) {
    @pointers.press(event)
    @is_using_tool = session.tool != :look and event.button == 0 and @pointers.count() == 1
    if @is_using_tool {
      session.press(event.x, event.y, is_finger: event.touch)
    } else {
      session.withdraw()
    }
  }

  fn move(event: PointerEvent) {
    if @pointers.move(event) is some(motion) and not @is_using_tool { viewpoint.move(motion) }
    session.hover(event.x, event.y)
  }

  fn lift(event: PointerEvent) {
    is_tap = @pointers.lift(event)
    if is_tap and session.tool == :look {
      session.follow_at(viewpoint.camera.place_at(event.x, event.y))
    }

    session.lift()
  }

  <canvas
    id="forest"
    class="using-{session.tool.name}"
    role="img"
    aria-label="A snowy forest, where wolf packs mark their borders and deer gather between them."
    tabindex="0"
    on.mount={session.show_on(element)}
    on.keydown={commands.press_on_forest(event)}
    on.blur={commands.leave_forest()}
    on.pointerdown={press(event)}
    on.pointermove={move(event)}
    on.pointerup={lift(event)}
    on.pointerleave={session.leave()}
    on.pointercancel={
      @pointers.cancel(event)
      session.withdraw()
    }
    on.contextmenu.prevent={}
    on.wheel.prevent={viewpoint.move(gestures.wheel(event, always_zooms: true))}
  ></canvas>
}
