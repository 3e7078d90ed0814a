# Borders Written in Scent

Forty wolf packs share a snowy forest with 30,000 deer. Nobody draws the borders. A wolf that smells
a stranger leaves a mark and turns back, so facing lines of marks grow up with a strip between them
that neither pack will enter. Pawprints fill in each territory. The deer hurry over prints and linger
on clean snow, and so they gather along the strips. Packs hunt, carry meat home, grow or go hungry,
and march on each other's marks. By night the scent glows, and the wolves are silver.

    stet run     # serves it at http://127.0.0.1:8080, for a browser that has WebGPU
    stet test    # runs the tests, of which those that look at the picture need Chromium
    slow/rain_frames.py    # times frames under 600 showers, which takes minutes

## What you can do
- **Look.** Drag and zoom, down to single pawprints. Click a wolf, a headline or a name in the table
  of packs to follow one wolf, and see what it smells and what it makes of that.
- **Rain.** Hold the pointer down to wash away scent and prints, and see who takes the ground. A click
  within four paces of a shower only renews that shower.
- **Forge.** Click to leave a mark in a rival's scent, or drag out a whole false border. The pack
  whose land it's on answers about three single marks in five: it howls, gathers and marches on the
  mark. One near a den may drive the pack to dig another.
- **Take back** (`U`) a forgery that you've made in this pause.
- Pause, fast forward, or start over on fresh snow and watch the borders form. `?` lists the keys.
  If your device asks for reduced motion, the forest opens paused. Starting over asks nothing, and
  can't be undone. The letter keys need a Latin layout.
- Fold the news to its title, to see the packs under it. It starts open.
- Read how each dispute came out in the chronicle, and look back at where the borders used to be.

With the focus on the forest, the arrows move the view, with the ring in its middle. Where the view
stops they carry the ring on to the forest's edge, and going back it returns to the middle before the
view moves. So it does if the view is zoomed, or moved in any other way. Enter uses the tool at the
ring. An arrow takes the ring from a pointer that isn't held down, until the pointer next moves.

A key that's held down acts once. Only those that move or zoom repeat, such as the arrows, `+`, `−` and
Tab. With Rain in hand, Enter that went down on the forest keeps it raining for as long as it's held.

Each tool's hint goes once that tool has been used, until the page is loaded again. Moving the view or
following a wolf is using Look, but a drag that moves nothing or a click that finds no wolf isn't.

**The smallest screen is 360 by 640 pixels, either way up.** From there on, the tools' bar and the clock's
are each one row, and no buttons of theirs or for zooming overlap. The table of packs shows all five
columns whole, with or without a scroll bar that takes up room.

One finger uses a tool, after a fifth of a second or when it's lifted, and two move the view. Rain
that's called down in a paused forest waits until time runs.

If the browser loses its GPU, whether the tab is showing or not, the picture comes back when it has one
again, and nothing is lost. Time stands still until then. The controls stay, and if it takes over two
seconds the page also says that it needs WebGPU. Meanwhile clicks and keys act at once, as they would in a
paused forest. A forgery has the scent that was chosen when it began, and nothing that's done before
starting over reaches the new forest, except that a drag which is still held goes on there.

## Taking back a forgery
"Take back" is beside Forge's choice of scent, and `U` does the same with any tool in hand. It takes all
of the newest forgery off the snow, and then the one before, with no redo. That forgery gets no entry.
Rain, the tool, the scent, the view and the forest's pace stay as they are.

A forgery can be taken back until the next tick after its first mark, which in a running forest is a
tenth of a second at most. From then on its marks only fade, like any others. The button is greyed and
the key does nothing if there's none to take back, or while a drag of Forge is held, and neither works
while you look back. Starting over leaves none, and losing the GPU loses none.

Where the ticket was silent:
- A drag that time ran on for any part of its length stays whole.
- Taking up another tool ends a drag, so `U` then works even if the pointer is still down.
- With the focus in the choice of scent, `U` is a letter of a pack's name, as the other keys are.
- Forge's hint doesn't come back.

## The chronicle, and looking back
Times are the forest's own, rounded down, from 0:00 when the page's forest opens or starts over.
Starting over clears all that follows, and losing the GPU clears none of it.

**A dispute** lasts as long as its headline. Its ground is the three-pace patches whose middles are
within 20 paces of the disputed mark. What each of the two packs holds there is counted at the end of
the tick in which it begins, or at 0:00, and again ten seconds after it ends, when its entry is written.
If the marching pack's change less the rival's is ten patches or more, it got the better of the rival.
If it's minus ten or less it came off worse, and otherwise they drew.

**A forgery** is one click or drag of Forge, or one press of Enter. A dispute that answers one of its
marks says "Your forgery", and its headline comes first. A push for more room never says it. If no pack
has begun to answer 30 seconds after the forgery ended, it gets an entry that says so. The news shows
the newest entry about a forgery for 20 seconds.

**The chronicle** (`C`) has the newest 300 entries, newest first, and those of one tick in the order of
their first-named packs. It can be narrowed to your forgeries, or to the entries that name one pack.

**Looking back** (`B`) opens the newest of 61 maps, which are made at 0:00 and every ten seconds after.
A map has the territories, dens and names as they were, by daylight, under thin lines for today's
borders. Choosing an entry opens the last map from no later than when its dispute or forgery began, or
else the oldest, and rings its ground. Meanwhile time stands still, no wolf is followed, and Rain and
Forge can't be used. Escape or "Back to now" leaves the forest paused, running or hurrying as it was.

Where the ticket was silent:
- Entries tie only if they're written in the same tick, so two that both show 0:36 may not.
- A forgery also ends when another tool is taken up, a second finger lands or the viewer looks back.
  One that's unanswered names the pack whose scent it had.
- The entry for a dispute that answers a forgery opens the map from before the dispute, and rings the
  mark that was answered. The entry in the news can be chosen too.
- Narrowing picks from the 300 entries, and is kept until it's changed. Time runs while you read.
- Choosing an entry zooms to its ring, which stays while the slider moves. Back at now the view stays
  where it is, and a wolf that was being followed isn't taken up again.
- While you look back, one panel takes the place of the news and the tools. It leads to the chronicle
  and the help. Dragging moves the view whichever tool is in hand. Today's trees are on every map.

## The rules, and what's proved
**A wolf judges a border only by the marks it smells and the companions it has nearby** (nerve.stet,
air.stet, pack.stet). It's proved that:
- In each tick, which is a tenth of a second, each wolf judges whether to turn back from two things
  alone. One is how strongly its own pack's marks, and all the others, smell where it stands. The other
  is the number of its companions, which are its packmates within nine paces. Marks that are laid in
  that tick aren't smelled until the next.
- No mark can be smelled from 13 paces. A fresh one can be from 12, and one with half of its life
  left from 9.
- A wolf is at ease exactly when it smells no stranger.
- With fewer than three companions, it judges any stranger's scent too much. With three or more it
  always dares as much as one fresh mark, and no party of up to twelve dares as much as six.
- More company, more of its own scent or less of a stranger's never makes it turn back.
- A wolf that's on its way out, which means roaming, chasing, feeding or marching, drops that to retreat
  if it smells a stranger with fewer than three companions. That's so whatever its pack wanted.

It isn't proved that a lone wolf never crosses a border, and some do. Just how strong one mark smells, and
which stranger's is the strongest, are only tested. So is where a wolf walks:
- A wolf that's on its way out backs about seven paces away from the strongest stranger's mark, and is
  further from it at every step. It bears toward its den as far as that allows. Within nine paces of
  the forest's edge it may have to sidle, and come up to three paces nearer.
- Lone wolves that keep coming to a line of fresh marks from their own side never get within eleven
  paces of it. In three minutes of seed 1, a lone wolf gets no deeper than its first whiff of a
  stranger at least 97 times in 100.
- **A wolf that's going home or gathering keeps to its way, whatever it smells,** even right through a
  border. It goes home with meat, after about one errand in twelve, or if it can still smell a stranger
  when it has backed away. One that's already retreating keeps to its way too, and one that's resting
  stays put.

**Marks keep their pack's identity, and only fade with age** (scent.stet, forest.stet). It's proved
that:
- Nothing can change a mark's pack or place, or make it fresher. Nowhere in the forest does it smell
  stronger as it ages.
- Each tick of the forest ages every mark by one, or by sixty within 17 paces of a shower, and removes
  just those that have reached 700.
- The only marks that a tick adds are fresh, and each lies where a wolf of its own pack was standing.
  Every wolf that chooses to mark, and is still in its pack when the tick ends, has left one.
- A wolf chooses to mark just when it's on its way out, smells a stranger or too little of its own
  pack, and has judged the border fifteen times since it last marked.
- Each forged mark is fresh, and leaves all the others as they were. Taking back only removes marks that
  have been forged since the last tick. Nothing else that's done to a forest touches a mark.

Where a shower falls and how long it lasts, that a forgery has the scent that you chose, and that a false
border stops at the forest's edge, are only tested.

**Taking back touches no other mark, and leaves no trace** (hand.stet, proofs/taking_back.stet). It's
proved that:
- It removes the newest forgery's first mark and all that came after. Every earlier mark stays as it was,
  whether forged or true. With none to take back, the forest and the chronicle don't change.
- If one forgery of any length is made and taken back, with nothing in between, the forest and the
  chronicle are as they were. That assumes that the forgery before had ended, and that the chronicle's
  list of forged marks was right.

That no mark is taken back once time has run on it is checked on every call. Which marks make up one
forgery is only tested, so it isn't proved that one press takes back just your last click, drag or Enter.
Several forgeries in a row, rain between them, a held drag, the button and the key are only tested too.
Generated runs of drags, rain, frames and ticks are compared with those of a viewer who never made the
forgeries.

**Meat is divided in whole portions, and the remainder is left on the snow** (meat.stet, hunt.stet).
It's proved that:
- Every deer that's killed becomes a kill of 11 to 23 portions. That lies whole for five seconds, and
  is then divided, once and in full, even if no wolf has stayed for it.
- The party is the pack's wolves that have come to feed and are within four paces. Each gets the same
  whole share, and no other wolf gets any. The remainder is less than one portion for each of them,
  and is left where the kill was, for the ravens alone. With no party, all of it is.
- A wolf that gets a share makes for home, only puts it down within seven paces of its own den, and
  never leaves its pack while it has it. No two wolves have the same number, so none gets another's.
- A pack's meal takes nothing from another pack's den.
- Every portion that was ever caught is still on its kill, being carried, in a den, on the snow, or
  eaten by wolves or ravens. The ledger that the page is given adds up to all that has been divided.

That wolves catch deer at all, that packmates come to a kill, that a carrier reaches its den, and how
often the wolves and ravens eat are only tested.

**A den moves away from strangers, and stays near home** (pack.stet). Every ten seconds, a pack that
smells a stranger at its den takes the mean place of the den and its own marks within 45 paces, kept
seven paces inside the forest. If that's within seven paces it stays, and if it's over 20 away the site
is 20 paces toward it. It moves, with its meat, only if strangers smell weaker at the site. One mark
that's forged eleven paces east of a den moves about one den in four. It's proved that:
- In any tick, a den that moves goes more than seven paces and no more than 20.01, to a place in the
  forest where strangers, all told, smell weaker.
- When a pack considers moving, no mark that's more than 45 paces from its den has any say.

That the site is the one given above, and that a pack considers it every ten seconds, are only tested.
Nothing limits how far a den can go in many moves.

**The history changes nothing in the forest, and no wolf can tell a forged mark** (chronicle.stet).
The chronicle is kept apart from the forest, and is only ever lent it to read, which the compiler
checks. It only has a say when you take a forgery back, to tell which mark that began with. It's tested
that a minute with rain and forgeries gives the forest that it did before there was a chronicle, and that
the page goes on after looking back as if you hadn't.

**Every dispute gets exactly one entry, and no entry or map changes** (reckoning.stet, chronicle.stet,
atlas.stet). It's proved that:
- A dispute stays about the same mark, and can't end before its pack has marched. The chronicle
  follows just those that are under way, even if one ends and the next begins in the same tick.
- A dispute that has ended waits ten seconds, and is then written once. It's only left out if over 300
  entries come in one tick. The page's loop records as many ticks as it runs.
- New entries go on top, in the order of their first-named packs. The others stay as they were, and
  only the oldest go, to keep to 300.
- A pack got the better of another just if its change is at least ten patches more, and came off worse
  just if it's at least ten less.
- The maps are ten seconds apart, and the newest is less than ten seconds old. None changes, and only
  the oldest goes, to keep to 61. The map for a time is the last from no later, or else the oldest.

That a dispute ever ends is only tested. So are counting the ground, an entry's words, narrowing, the
news, what's on a map and which map an entry opens. A slow model checks the entries at every tick of two
and a half minutes, under a busy forger.

**"Your forgery" is on every dispute that answers a forged mark, and on no other** (forgeries.stet).
It's proved that:
- The chronicle lists each mark that the page forges, and no other. It forgets just those that are taken
  back.
- A headline is flagged as your forgery just if its pack is answering a mark on that list, and such
  headlines come first. An entry is flagged just if that was so when its dispute began.
- When a forgery's time runs out, it gets one "No pack answered" entry, unless a pack is answering it then
  or the chronicle has noted an earlier answer.

That an earlier answer is always noted and remembered is only tested. So are which mark a pack answers,
that a forgery's time runs out 30 seconds after it ends, and that the page shows the words where they're
flagged.

**Nothing dies out.** It's proved that there are always 40 packs, each of 3 to 12 wolves, and 30,000
deer.

**Where the proofs stop.** They're about a forest and the calls that move it, as long as those return.
An index or a sum that's out of range is checked at run time, and would panic. Each "within so many
paces" rests on `land.is_within`, which is only tested. So is how the page turns the clock into ticks
and the pointer into rain and forgeries, that the keyboard can reach any place to within an arrow's
step, that a held key acts once, that a lost GPU loses nothing and changes no click or key, that the
controls fit a screen, and all that the page draws. The tests' browser has no scroll bars, so a window
that's 15 pixels narrower stands in for one.

The rest is only tested: that borders form and move, that deer find them, that a forgery starts a
dispute, and that the packs recover from rain and forgeries everywhere. The page's tests open it on a
software GPU, and look for each kind of thing where the same forest, built by the test, says that it
should be. No test looks at the falling snow, the animals' gaits or the smoothing between ticks, and the
page hasn't been tried on a real GPU or a real phone.

## Where the brief was silent
- Rain doesn't break the rule that marks only fade with age. It ages them sixty times as fast.
- A forged mark is an ordinary one, so no wolf can tell it from the real thing.
- A large party is four or more wolves within nine paces of the one that's judging.
- A wolf may cross foreign marks to get home, or it could be stranded behind them.
- A wolf marks once in a second and a half at most, so it may turn back from a stranger without
  leaving a mark. It also marks wherever its own pack's scent has run out.
- A pack's choice to march may use truces, and which mark came first. It answers a fresh mark that was
  laid within its own scent, but not from the rival that it last marched on, for a minute after, and
  not in a new forest's first 45 seconds. A march only chooses where the wolves go, and each still
  judges the border for itself.
- A fawn is born for each deer that's killed. Trees, snowfall and night are only scenery.

## The code
It's all in site/src. Start with forest.stet, which moves everything ten times a second on the CPU,
and draws nothing. The same seed always gives the same forest. draw/ has the shaders, beginning with
scene.stet, and they cut every shape from a formula. session.stet runs the loop, and views/ has the
controls. chronicle.stet keeps the history, and lookback.stet has the map that's open. proofs/air.stet
shows that a sniff misses no mark, though it only tries those nearby.

The page uses Stet's look, icons, dialog, tooltips, shortcuts, data_table and gestures, and
zoomable's rules and buttons. It leaves these:
- zoomable's frame, which would stretch the canvas where the forest has to be drawn again.
- toasts, since a headline lasts as long as its dispute does, and not for a set time.
- combobox, since a plain select is enough for forty fixed names.
- data_table for the chronicle, which is a list of sentences in one fixed order, each of them a button.
- range_slider, which has two thumbs where the maps need one.
