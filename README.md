# Borders Written in Scent

This page lets you watch borders draw themselves, and meddle with them. Forty wolf packs share a snowy
forest with 30,000 deer. A wolf that smells a stranger leaves a mark and turns back, so facing lines of
marks grow up with a strip between them. Pawprints fill in each territory. The deer hurry over prints and
linger on clean snow, and so they gather along the strips. Packs hunt, carry meat home, grow or go hungry,
and march on each other's marks. You can wash the scent away with rain, or forge a mark to start a dispute.

## Run it
    stet run     # serves the page at http://127.0.0.1:8080

1. Open that address in a browser that has WebGPU, and pause the forest before its clock passes 0:20.
2. Choose **Forge**, and leave the choice at "Nearest rival's scent". Click on the name Juniper, which is
   east of the middle. You've forged a mark of Larch's beside Juniper's den.
3. Let the forest run. The first headline becomes "Juniper smells Larch on its land", with "Your forgery".
4. Within half a minute, the news says how much ground each pack won or lost. Choose that entry to see
   the map from before the dispute.
5. Choose "Back to now", and open the chronicle. The entry is there, under "My forgeries".

`stet prove` proves the claims. `stet test` runs the tests, which need Chromium and take up to half an
hour. `slow/rain_frames.py` times frames under 600 showers.

## What's proved, in short
It's **proved** that a wolf judges a border only by the marks it smells and the companions it has nearby,
that marks keep their pack and only fade with age, and that meat is divided in whole portions, with none
lost. It's also proved that a dispute which ends is written up once, that no entry or old map changes, and
that a forgery which is taken back at once leaves no trace.

It's **only tested** that borders form and move, that deer find them, that a forgery starts a dispute, and
that the packs recover from rain and forgeries everywhere. So are where a wolf walks, what the pointer and
the keys do, and the picture. The page hasn't been tried on a real GPU or a real phone.

[The forest's rules](#the-forests-rules-and-how-each-is-checked) has the details and the exceptions.

## Using the page
### The tools
- **Look** drags and zooms, down to single pawprints. Click a wolf, a headline or a name in the table of
  packs to follow one wolf, and see what it smells and what it makes of that.
- **Rain** washes away scent and prints while the pointer is held. In a paused forest it waits until time
  runs. A click within four paces of a shower only renews that shower.
- **Forge** leaves a mark in any pack's scent, and a drag draws a whole false border. About three
  single marks in five are answered by the pack whose land they're on, which howls, gathers and marches.

Each tool's hint goes once that tool has been used, until the page is loaded again. Moving the view or
following a wolf is using Look, but a drag that moves nothing or a click that finds no wolf isn't.

The news starts open, and you can fold it to its title. You can pause or fast forward, and the forest opens
paused if your device asks for reduced motion.

**Starting over** brings fresh snow, so that you can watch the borders form. It asks nothing and can't be
undone. It clears the clock, the chronicle and the maps, and leaves nothing to take back. Nothing that was
done before it reaches the new forest, except that a drag which is still held goes on there.

### Forgeries, and taking them back
A forgery is one click or drag of Forge, or one press of Enter, and has the scent that was chosen when it
began. It ends when you let go, take up another tool, put down a second finger or look back.

"Take back" is beside the choice of scent, and `U` does the same with any tool in hand. It takes all of the
newest forgery off the snow, and then the one before, with no redo and no other effect. A forgery that's
taken back gets no entry.

A forgery can be taken back until the next tick after its first mark, which in a running forest is a tenth
of a second at most. So a drag that time ran on for any part of its length stays whole. The button is greyed
and the key does nothing if there's none to take back, or while a drag is held with Forge in hand.

### The chronicle
Times are the forest's own, rounded down, from 0:00 when it opens.

A dispute lasts as long as its headline. Its ground is the three-pace patches whose middles are within 20
paces of the disputed mark. What each of the two packs holds there is counted at the end of the tick in
which it begins, or at 0:00, and again ten seconds after it ends, when its entry is written. If the marching
pack's change less the rival's is ten patches or more, it got the better of the rival. If it's minus ten or
less it came off worse, and otherwise they drew.

A dispute that answers a forged mark says "Your forgery", and its headline comes first. A push for more room
never says it. If no pack has begun to answer a forgery 30 seconds after it ended, it gets an entry that
says so, and names the pack whose scent it had. The news shows the newest entry about a forgery for 20
seconds.

The chronicle (`C`) has the newest 300 entries, newest first. Those of one tick are in the order of their
first-named packs, but two that show the same second may be of different ticks. You can narrow those 300 to
your forgeries, or to the entries that name one pack, and that choice is kept until you change it. Time runs
while you read.

### Looking back
Looking back (`B`) opens the newest of 61 maps, which are made at 0:00 and every ten seconds after. A map
has the territories, dens and names as they were, by daylight, with today's trees and thin lines for today's
borders.

Choosing an entry, in the chronicle or the news, opens the last map from no later than when its dispute
began, or else the oldest. An unanswered forgery goes by when it began itself. The view zooms to a ring
round the entry's ground, which stays while the slider moves.

While you look back, time stands still, and one panel takes the place of the news and the tools. It leads to
the chronicle and the help. Dragging moves the view whichever tool is in hand, and you can't rain, forge,
take back or follow a wolf. Escape or "Back to now" returns to the pace that the forest had. It doesn't move
the view, or take up the wolf that you were following.

### Keys
`?` lists the keys. The letter keys need a Latin layout. With the focus in the choice of scent, a letter is
part of a pack's name and not a shortcut, even `U`.

With the focus on the forest, the arrows move the view, with the ring in its middle. Where the view stops
they carry the ring on to the forest's edge. It returns to the middle before the view moves back, and
whenever the view is zoomed or moved in any other way. Enter uses the tool at the ring. An arrow takes the
ring from a pointer that isn't held down, until the pointer next moves.

A key that's held down acts once. Only those that move or zoom repeat, such as the arrows, `+`, `−` and Tab.
With Rain in hand, Enter that went down on the forest keeps it raining for as long as it's held.

### Screens and GPUs
The smallest screen is 360 by 640 pixels, either way up. From there on, the tools' bar and the clock's are
each one row, and none of their buttons or those for zooming overlap. The table of packs shows all five
columns whole, with or without a scroll bar. One finger uses a tool, after a fifth of a second or when it's
lifted, and two move the view.

If the browser loses its GPU, even in a hidden tab, the picture comes back when it has one again, and nothing
is lost. Time stands still until then, and clicks and keys act at once, as in a paused forest. The controls
stay, and after two seconds the page also says that it needs WebGPU.

## The forest's rules, and how each is checked
The forest moves in ticks, of which there are ten in a second. Trees, snowfall and night are only scenery,
though by night the scent glows and the wolves are silver.

### A wolf judges a border only by the marks it smells and the companions it has nearby
Its companions are its packmates within nine paces, and with three or more it's in a large party. It's
proved (nerve.stet, air.stet, wolf.stet, pack.stet) that:
- In each tick, each wolf judges whether to turn back from two things alone. One is how strongly its own
  pack's marks, and all the others, smell where it stands. The other is the number of its companions. Marks
  that are laid in that tick aren't smelled until the next.
- No mark can be smelled from 13 paces. A fresh one can be from 12, and one with half of its life left from 9.
- A wolf is at ease exactly when it smells no stranger.
- Outside a large party, it judges any stranger's scent too much. A large party always dares as much as one
  fresh mark, and no party of up to twelve dares as much as six.
- More company, more of its own scent or less of a stranger's never makes it turn back.
- A wolf that's on its way out, which means roaming, chasing, feeding or marching, drops that to retreat if
  it smells a stranger outside a large party. That's so whatever its pack wanted.

Just how strong one mark smells, and which stranger's is the strongest, are only tested. So is where a wolf
walks, and some lone wolves do cross a border:
- A wolf that retreats backs about seven paces away from the strongest stranger's mark, and is further from
  it at every step. It bears toward its den as far as that allows. Within nine paces of the forest's edge it
  may have to sidle, and come up to three paces nearer.
- Lone wolves that keep coming to a line of fresh marks from their own side never get within eleven paces of
  it. In three minutes of seed 1, a lone wolf gets no deeper than its first whiff at least 97 times in 100.
- A wolf that's going home, gathering or already retreating keeps to its way, even right through a border,
  and one that's resting stays put. Otherwise a wolf could be stranded behind foreign marks. It goes home
  with meat, after about one errand in twelve, or if it still smells a stranger when it has backed away.

A march only chooses where the wolves go, and each still judges the border for itself. So a pack's choice to
march may use truces, and which mark came first. It answers a fresh mark that was laid within its own scent,
but not from the rival that it last marched on, for a minute after, and not in a new forest's first 45
seconds. That choice is only tested.

### Marks keep their pack's identity, and only fade with age
Rain keeps to this rule, since it only ages marks faster. It's proved (scent.stet, forest.stet) that:
- Nothing can change a mark's pack or place, or make it fresher. Nowhere in the forest does it smell stronger
  as it ages.
- Each tick ages every mark by one, or by sixty within 17 paces of a shower, and removes just those that have
  reached 700.
- The only marks that a tick adds are fresh, and each lies where a wolf of its own pack was standing. Every
  wolf that chooses to mark, and is still in its pack when the tick ends, has left one.
- A wolf chooses to mark just when it's on its way out, smells a stranger or too little of its own pack, and
  has judged the border fifteen times since it last marked. So it may turn back without leaving a mark.
- Each forged mark is fresh, and leaves all the others as they were. Taking back only removes marks that have
  been forged since the last tick. Nothing else that's done to a forest touches a mark.

Where a shower falls and how long it lasts, that a forgery has the scent that you chose, and that a false
border stops at the forest's edge, are only tested.

### Meat is divided in whole portions, and the remainder is left on the snow
It's proved (meat.stet, hunt.stet) that:
- Every deer that's killed becomes a kill of 11 to 23 portions. That lies whole for five seconds, and is then
  divided, once and in full, even if no wolf has stayed for it.
- The party is the pack's wolves that have come to feed and are within four paces. Each gets the same whole
  share, and no other wolf gets any. The remainder is less than one portion for each of them, and is left
  where the kill was, for the ravens alone. With no party, all of it is.
- A wolf that gets a share makes for home, only puts it down within seven paces of its own den, and never
  leaves its pack while it has it. No two wolves have the same number, so none gets another's.
- A pack's meal takes nothing from another pack's den.
- Every portion that was ever caught is still on its kill, being carried, in a den, on the snow, or eaten by
  wolves or ravens. The ledger that the page is given adds up to all that has been divided.

That wolves catch deer at all, that packmates come to a kill, that a carrier reaches its den, and how often
the wolves and ravens eat are only tested.

### Nothing dies out
A fawn is born for each deer that's killed. It's proved that there are always 40 packs, each of 3 to 12
wolves, and 30,000 deer.

### A den moves away from strangers, and stays near home
Every ten seconds, a pack that smells a stranger at its den takes the mean place of the den and its own marks
within 45 paces, kept seven paces inside the forest. If that's over 20 paces away, the site is 20 paces
toward it. The pack moves there with its meat, unless the first rule below forbids it. One mark that's forged
eleven paces east of a den moves about one den in four. All that is only tested. It's proved (pack.stet)
that:
- In any tick, a den that moves goes more than seven paces and no more than 20.01, to a place in the forest
  where strangers, all told, smell weaker. Nothing limits how far it can go in many moves.
- When a pack considers moving, no mark that's more than 45 paces from its den has any say.

### Taking back touches no other mark, and leaves no trace
It's proved (hand.stet, proofs/taking_back.stet) that:
- It removes the newest forgery's first mark and all that came after. Every earlier mark stays as it was,
  whether forged or true. With none to take back, the forest and the chronicle don't change.
- If one forgery of any length is made and taken back, with nothing in between, the forest and the chronicle
  are as they were. That assumes that the forgery before had ended, and that the chronicle's list of forged
  marks was right.

That no mark is taken back once time has run on it is checked on every call. Which marks make up one forgery
is only tested, so it isn't proved that one press takes back just your last click, drag or Enter. Several
forgeries in a row, rain between them and a held drag are only tested too, against a viewer who never made
the forgeries.

### The history changes nothing in the forest
A forged mark is an ordinary one, so no wolf can tell it from the real thing. The chronicle is kept apart,
and is only ever lent the forest to read, which the compiler checks. It only has a say when you take a
forgery back, to tell which mark that began with. That looking back changes nothing is only tested.

### Every dispute gets exactly one entry, and no entry or map changes
It's proved (reckoning.stet, chronicle.stet, atlas.stet) that:
- A dispute stays about the same mark, and can't end before its pack has marched. The chronicle follows just
  those that are under way, even if one ends and the next begins in the same tick.
- A dispute that has ended is written once, after its ten seconds. It's only left out if over 300 entries
  come in one tick. The page's loop records as many ticks as it runs.
- The entries keep the order given above, none changes, and only the oldest go to make room. Who got the
  better follows from the two packs' changes, as given above.
- The maps are ten seconds apart, and the newest is less than ten seconds old. None changes, and only the
  oldest goes to make room. The map for a time is the last from no later, or else the oldest.

That a dispute ever ends is only tested. So are counting the ground, an entry's words, narrowing, the news,
what's on a map and which map an entry opens. A slow model checks the entries at every tick of two and a half
minutes, under a busy forger.

### "Your forgery" is on every dispute that answers a forged mark, and on no other
It's proved (forgeries.stet) that:
- The chronicle lists each mark that the page forges, and no other. It forgets just those that are taken back.
- A headline is flagged just if its pack is answering a mark on that list, and such headlines come first. An
  entry is flagged just if that was so when its dispute began.
- When a forgery's time runs out, it gets one "No pack answered" entry, unless a pack is answering it then or
  the chronicle has noted an earlier answer.

That an earlier answer is always noted and remembered is only tested. So are which mark a pack answers, when
a forgery's time runs out, and that the page shows the words where they're flagged.

### Where the checks stop
The proofs are about a forest and the calls that move it, as long as those return. An index or a sum that's
out of range is checked at run time, and would panic. Each "within so many paces" rests on `land.is_within`,
which is only tested. So are how the page turns the clock into ticks, that the keyboard can reach any place to
within an arrow's step, and the rest of "Using the page". No test checks the keys' layout, or the share of
marks that are answered, which was counted once, over 573 of them.

The page's tests open it on a software GPU, and look for each kind of thing where the same forest, built by
the test, says that it should be. Their browser has no scroll bars, so a window that's 15 pixels narrower
stands in for one. No test looks at the falling snow, the animals' gaits or the smoothing between ticks.

## The code
It's all in site/src. Start with forest.stet, which moves everything on the CPU, and draws nothing. The same
seed always gives the same forest. hand.stet applies the tools, chronicle.stet keeps the history, and
session.stet runs the loop. views/ has the controls. draw/ has the shaders, beginning with scene.stet, and
they cut every shape from a formula. proofs/air.stet shows that a sniff misses no mark, though it only tries
those nearby. Each file of tests is named for its subject, and helpers/ has what they share.

The page uses Stet's look, icons, dialog, tooltips, shortcuts, data_table and gestures, and zoomable's rules
and buttons. It leaves out these parts:
- zoomable's frame would stretch the canvas, where the forest has to be drawn again.
- toasts last for a set time, but a headline lasts as long as its dispute does.
- combobox isn't needed, since a plain select is enough for forty fixed names.
- data_table doesn't suit the chronicle, which is a list of sentences in one order, each of them a button.
- range_slider has two thumbs, where the maps need one.
