# Reviews

## 2027-01-09, of 92d53ae
I read the rules, the page and their claims, and tried the page in test tabs on a software GPU. I tried
losing the GPU in a shown and a hidden tab, holding keys down, changing tools in a drag, keys in dialogs,
a window of one pixel, nine phone screens, 150 random steps, and a scribble of 60 long rows, both taken
back and left to run. Without the page I ran a forest for four hours, and checked the proved rules for
marks, meat, dens and lone wolves at every tick of ten minutes of rain, forging and taking back. They held.

### Bugs, worst first
**1. If the GPU is lost while the tab is hidden, the page dies and the forest is gone.**
- Input: open the page and switch to another tab. Have the browser lose its GPU, and come back once it
  has one again. In a test tab, that's `tab.hide(); tab.lose_gpu(); wait(10s); tab.show(); wait(1s)`.
- Right: the picture comes back and the forest goes on, as it does if the tab was showing. README.md says
  that losing the GPU clears none of the history, and loses no forgery that could be taken back.
- Seen: a panic, "this Buffer was lost when the GPU was last started", whether the forest was paused or
  running, or I was looking back. It's the same for the built page in an ordinary Chromium, with the GPU's
  process crashed by `Browser.crashGpuProcess`. The page says "Something went wrong", the names stand on
  blank snow, and the clock stops for good. Starting over does nothing, so it has to be loaded again, which
  loses the forest, the chronicle and the maps. With the tab showing, the same crash did no harm.

**2. Enter that's held down forges again at each repeat of the key, which can wipe out the chronicle.**
- Input: in the opening forest, paused, take Forge with Fell's scent. With the focus on the forest and the
  ring at (280, 95), hold Enter for five repeats (`key_down`, `key_repeat`, `key_up`). Press `U` once, and
  run to 0:32.
- Right: README.md calls one press of Enter one forgery, and `U` takes back all of it. So the button is
  greyed, and no entry is about a forgery. Without the `U`, that forgery gets one entry at most.
- Seen: the button can still be used. The chronicle has "0:19 Fen and Fell drew", with "Your forgery", and
  then "0:30 No pack answered your forgery in Fell's scent" four times, all for the one press.
- Worse: pause at 0:20, and hold Enter there for 300 repeats, which is about ten seconds. At 0:49 the
  chronicle has 16 entries. At 0:50 it has 300 that all say "No pack answered", and every dispute is gone.

**3. Rain that was meant for the old forest falls on the new one.** This is a small one.
- Input: take Rain, and lose the GPU. While the controls still show, click at (300, 150), and start over.
- Right: fresh snow with no shower, as a forgery that's made in the same way is dropped.
- Seen: when the picture comes back, there's a cloud at (300, 150) in the new forest.

### For the owner to decide
- **"Take back" is of no use in a running forest,** though the ticket asks for it. That's README.md's open
  question.
- **`U` does nothing just after you've changed the scent,** since the list still has the focus. README.md
  says so, but that's just what someone does who has forged in the wrong scent. The button still works.
- **Lone wolves do cross a fresh border, and not only to get home.** I forged six lines from north to
  south, one at a time, each 18 paces east of a den. In the 30 seconds after each, wolves with fewer than
  three companions crossed them 67 times in all: 60 going home, 5 gathering, and 2 backing away from some
  other mark. You've allowed going home. None crossed while roaming, hunting or marching.
- **Rain can miss a mark that's inside its ring.** A click within four paces of a shower only renews that
  shower. After rain at (100, 100) and then at (104, 100), a mark at (120, 100) isn't washed at all.
- **On a small phone that's held sideways, Forge's panel covers others.** At 568 by 320 its hint hides the
  second headline. There and at 740 by 300, "Take back" and the choice of scent lie over the wolf's card.
