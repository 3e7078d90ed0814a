// The page: the forest fills the window, and the controls lie over it.
import browser
import extra/gestures
import ./session

view Page() {
  <main>
    <Map/>
    if session.has_gpu == false {
      <p class="panel notice" role="alert">"This page needs WebGPU."</p>
    }
  </main>
}

view Map() {
  var pointers = gestures.Pointers()

  <canvas
    role="img"
    aria-label="A snowy forest, where wolf packs mark their borders and deer gather between them."
    tabindex="0"
    on.mount={session.show_on(element)}
    on.pointerdown={@pointers.press(event)}
    on.pointermove={if @pointers.move(event) is some(motion) { session.move_camera(motion) }}
    on.pointerup={@pointers.lift(event)}
    on.pointercancel={@pointers.cancel(event)}
    on.wheel.prevent={session.move_camera(gestures.wheel(event, always_zooms: true))}
  ></canvas>
}
