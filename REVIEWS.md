# Reviews
The six bugs in the two reviews below have been fixed, and so has the held `P`. The owner has settled that
a forgery which time has run on stays.

## 2027-01-09, of 92d53ae
I read the rules, the page and their claims, and tried the page in test tabs on a software GPU. I tried
losing the GPU in a shown and a hidden tab, holding keys down, changing tools in a drag, keys in dialogs,
a window of one pixel, nine phone screens, 150 random steps, and a scribble of 60 long rows, both taken
back and left to run. Without the page I ran a forest for four hours, and checked the proved rules for
marks, meat, dens and lone wolves at every tick of ten minutes of rain, forging and taking back. They held.

### Bugs, worst first
**1. If the GPU is lost while the tab is hidden, the page dies and the forest is gone.**
- Input: open the page and switch to another tab. Have the browser lose its GPU, and come back once it
  has one again. In a test tab, that's `tab.hide(); tab.lose_gpu(); wait(10s); tab.show(); wait(1s)`.
- Right: the picture comes back and the forest goes on, as it does if the tab was showing. README.md says
  that losing the GPU clears none of the history, and loses no forgery that could be taken back.
- Seen: a panic, "this Buffer was lost when the GPU was last started", whether the forest was paused or
  running, or I was looking back. It's the same for the built page in an ordinary Chromium, with the GPU's
  process crashed by `Browser.crashGpuProcess`. The page says "Something went wrong", the names stand on
  blank snow, and the clock stops for good. Starting over does nothing, so it has to be loaded again, which
  loses the forest, the chronicle and the maps. With the tab showing, the same crash did no harm.

**2. Enter that's held down forges again at each repeat of the key, which can wipe out the chronicle.**
- Input: in the opening forest, paused, take Forge with Fell's scent. With the focus on the forest and the
  ring at (280, 95), hold Enter for five repeats (`key_down`, `key_repeat`, `key_up`). Press `U` once, and
  run to 0:32.
- Right: README.md calls one press of Enter one forgery, and `U` takes back all of it. So the button is
  greyed, and no entry is about a forgery. Without the `U`, that forgery gets one entry at most.
- Seen: the button can still be used. The chronicle has "0:19 Fen and Fell drew", with "Your forgery", and
  then "0:30 No pack answered your forgery in Fell's scent" four times, all for the one press.
- Worse: pause at 0:20, and hold Enter there for 300 repeats, which is about ten seconds. At 0:49 the
  chronicle has 16 entries. At 0:50 it has 300 that all say "No pack answered", and every dispute is gone.

**3. Rain that was meant for the old forest falls on the new one.** This is a small one.
- Input: take Rain, and lose the GPU. While the controls still show, click at (300, 150), and start over.
- Right: fresh snow with no shower, as a forgery that's made in the same way is dropped.
- Seen: when the picture comes back, there's a cloud at (300, 150) in the new forest.

### For the owner to decide
- **"Take back" is of no use in a running forest,** though the ticket asks for it. That's README.md's open
  question.
- **`U` does nothing just after you've changed the scent,** since the list still has the focus. README.md
  says so, but that's just what someone does who has forged in the wrong scent. The button still works.
- **Lone wolves do cross a fresh border, and not only to get home.** I forged six lines from north to
  south, one at a time, each 18 paces east of a den. In the 30 seconds after each, wolves with fewer than
  three companions crossed them 67 times in all: 60 going home, 5 gathering, and 2 backing away from some
  other mark. You've allowed going home. None crossed while roaming, hunting or marching.
- **Rain can miss a mark that's inside its ring.** A click within four paces of a shower only renews that
  shower. After rain at (100, 100) and then at (104, 100), a mark at (120, 100) isn't washed at all.
- **On a small phone that's held sideways, Forge's panel covers others.** At 568 by 320 its hint hides the
  second headline. There and at 740 by 300, "Take back" and the choice of scent lie over the wolf's card.

## 2027-01-09, of 3deb4e4
The review above mostly used test tabs, so I drove the built page in an ordinary Chromium, on a software
GPU and with touch emulated. I tried opening a sheet in a drag, pinches, a cancelled touch, double taps,
turning the phone, Caps Lock, leaving the page and coming back, sorting the table while time runs, and which
control a tap reaches on some twenty screens. I ran it to 21:00, past 300 entries and 61 maps, and looked
back from there. Without the page I ran four other seeds for half an hour each, and forged 573 single marks.
In each seed every pack had land whenever I looked, and over four deer in five kept between them. Nothing
panicked. I didn't try the three bugs above again, and the code hasn't changed since they were found.

### Bugs, worst first
**1. On many phones that are held sideways, "Zoom in" lies over "Look back".**
- Input: open the page on a touch screen of 844 by 390, and tap the middle of "Look back".
- Right: the newest map opens, as README.md says, and as it does on an upright phone.
- Seen: the forest zooms in, and no map opens. The "+" hides most of the button's icon. It also covers the
  button's middle at 852 by 393, at 874 by 402, and on an upright tablet of 834 by 1194. It doesn't at
  widths of 832 or 896, or with a mouse.

**2. A forgery that's made while the GPU is lost can come out in the wrong pack's scent.**
- Input: in the opening forest, paused, take Forge with Fell's scent, and lose the GPU. While the controls
  still show, which was for about two seconds, click at (280, 95), and then choose Fen's scent for the next
  one. When the picture is back, run to 0:45.
- Right: the mark has Fell's scent, which was chosen when it was made. With no loss of the GPU, the same
  steps give "0:19 Fen got the better of Fell", with "Your forgery".
- Seen: there's no dispute, and the entry is "0:30 No pack answered your forgery in Fen's scent". That's so
  in a test tab, and in Chromium with its GPU's process crashed. "Take back" is also greyed after the click
  until the picture is back, though the ticket says that losing the GPU makes no difference to it.

**3. The table of packs cuts off the last digit of "Meat", however wide the window is.** This is a small one.
- Input: open the page paused at 1366 by 768, in a browser whose scroll bars take up room, and press `T`.
- Right: Alder has 4, Ash 9, Aspen 13 and Cedar 14. The window has room to spare for five narrow columns.
- Seen: the heading is "Me", Alder and Ash are blank, and Aspen and Cedar seem to have 1. The figures can
  only be read by scrolling the table sideways. It's just as much too wide at 1920 by 1080 and 2560 by 1440.

### For the owner to decide
- **Starting over asks nothing, and on a phone it's right under "Back to now".** That's so at 360 by 640,
  375 by 667 and 390 by 760. A quick double tap does no harm. But at 390 by 760, a second tap 0.6 seconds
  after the first started over, and the forest, the chronicle and the maps can't be got back.
- **A forgery is answered only a little more often than not,** where README.md says "usually" and the help
  gives no exception. I forged one mark at a time in the nearest rival's scent, on a grid over all the held
  land, at six times from 0:00 to 20:00. The pack that held the place answered 344 of 573, and just 50 of 99
  at 3:00. A wolf of that pack came within ten paces of 109 of the marks that nobody answered.
- **Holding `P` down pauses and resumes at each repeat of the key,** so it's luck how the forest is left. After
  30 of them it was paused as before, but time had run, and my forgery could no longer be taken back.
- **The letter keys need a Latin layout.** With a Russian one, the key in `U`'s place takes nothing back.
