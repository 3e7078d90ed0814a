// What the picture means, and the keys.
import widgets/dialog
import widgets/shortcuts
import ./commands
import ./heading { Heading }

pub view Help(on.close) {
  <dialog.Dialog class="help" aria-label="How the forest works" on.close={on.close()}>
    <Heading title="How the forest works" on.close={on.close()}/>
    <p>
      "Nobody draws these borders. A wolf that smells a stranger leaves a mark of its own and turns "
      "back, unless it has the company to press on. The bright spots are those marks, and by night "
      "they glow."
    </p>
    <p>
      "Between two lines of marks is a strip that neither pack will enter. The deer know nothing of "
      "scent. They only hurry over pawprints and linger on clean snow, and so they find every strip."
    </p>
    <p>
      "When a pack finds a stranger's mark on its land, it howls, gathers and marches on the dashed "
      "ring. It can't tell a forgery from the real thing."
    </p>
    <p>
      "“Take back” lifts your newest forgery off the snow, and then the one before it, as if you had "
      "never made them. Pause before you forge: once time has run on a mark, it can only fade."
    </p>
    <p>
      "Wolves at a kill take equal whole portions home, and the ravens get the remainder. A well-fed "
      "pack grows, and a hungry one shrinks."
    </p>
    <p>
      "The chronicle says how each dispute came out: the square paces that each pack had gained or "
      "lost within twenty paces of the mark, ten seconds after the march. “Your forgery” shows the "
      "disputes that you caused, and it tells you if no pack has answered one in thirty seconds."
    </p>
    <p>
      "Look back, or choose an entry, to see a map from the last ten minutes. The colors are the land "
      "that each pack held then, the thin lines are its borders today, and a ring shows an entry's "
      "ground. The slider goes through the maps. Time stands still, and you can only move and zoom, "
      "until you press Escape or “Back to now”."
    </p>
    <shortcuts.Sheet commands={commands.available}/>
    <p class="muted">
      "With the focus on the forest, the arrows move the view, and where it stops they carry the "
      "ring on to the forest's edge. + and − zoom, and Enter uses the tool at the ring."
    </p>
  </dialog.Dialog>
}
