// The page: the forest fills the window, and the controls lie over it.
import ./session
import ./views/forest_view { ForestView }
import ./views/toolbar { Toolbar }

view Page() {
  <main class="dark">
    <ForestView/>
    if session.has_gpu == false {
      <p class="panel notice" role="alert">"This page needs WebGPU."</p>
    } else {
      <Toolbar/>
    }
  </main>
}
