// The page: the forest fills the window, and the controls lie over it.
import extra/zoomable/buttons
import widgets/tooltips
import ./camera
import ./chronicle { Chronicle }
import ./forest { Forest }
import ./hand
import ./lookback
import ./scent { Scent }
import ./session
import ./viewpoint
import ./views/chronicle_sheet { ChronicleSheet }
import ./views/commands
import ./views/forest_view { ForestView }
import ./views/help { Help }
import ./views/names { Names }
import ./views/news { News }
import ./views/standings { Standings }
import ./views/timeline { Timeline }
import ./views/toolbar { Toolbar }
import ./views/wolf_card { WolfCard }

// Whatever the page does, the chronicle hears of every mark that's forged, and of no other.
claim never uses Forest.forge except [hand.forge]
claim never uses Chronicle.note_forged except [hand.forge]

// A mark only leaves the snow early by being taken back, and the chronicle then forgets it too.
claim never uses Scent.take_back except [Forest.take_back]
claim never uses Forest.take_back except [hand.take_back]
claim never uses Chronicle.take_back except [hand.take_back]

view Page() {
  <main class="dark" on.keydown={commands.press(event)}>
    <ForestView/>
    if session.gpu_status.has_controls {
      <Names/>
      <News/>
      if viewpoint.followed is some(seen) { <WolfCard seen={seen}/> }
      if lookback.atlas is some(atlas) and lookback.map is some(map) {
        <Timeline atlas={atlas} time={map.time}/>
      } else {
        <Toolbar/>
      }
      <div class="zoom wide-only">
        <buttons.Buttons
          can_zoom_in={viewpoint.camera.zoom.scale < camera.closest}
          can_zoom_out={viewpoint.camera.zoom.scale > 1.0}
          on.zoom={viewpoint.magnify(value)}
        />
      </div>
      if commands.sheet == :standings { <Standings on.close={commands.close()}/> }
      if commands.sheet == :chronicle { <ChronicleSheet on.close={commands.close()}/> }
      if commands.sheet == :help { <Help on.close={commands.close()}/> }
      <tooltips.Tooltips/>
    }
    if session.gpu_status.has_notice {
      <p class="panel notice" role="alert">"This page needs WebGPU."</p>
    }
  </main>
}
