@import "stet/look";
@palette { color: #4a6fb5; gray: cool }

html, body { margin: 0; height: 100%; overflow: hidden; background: #e9edf5; }
canvas { position: fixed; inset: 0; width: 100%; height: 100%; touch-action: none; outline-offset: -3px; }

.panel {
  padding: 0.6rem 0.85rem;
  border-radius: 0.75rem;
  color: #eef2fa;
  background: rgb(20 27 45 / 0.9);
  backdrop-filter: blur(6px);
  box-shadow: 0 2px 14px rgb(10 16 34 / 0.3);
}

.notice { position: fixed; top: 50%; left: 50%; translate: -50% -50%; pointer-events: none; }

canvas.using-look { cursor: grab; }
canvas.using-look:active { cursor: grabbing; }
canvas.using-rain, canvas.using-forge { cursor: crosshair; }

/* The dock is as wide as the window, so only its panels take the pointer. */
.dock { position: fixed; inset: auto 0.5rem 0.75rem; display: grid; justify-items: center; gap: 0.4rem; pointer-events: none; }
.bars .panel, .forging > * { pointer-events: auto; }
/* The clock goes above the tools where there's no room for it beside them. */
.bars { display: flex; flex-wrap: wrap-reverse; justify-content: center; gap: 0.4rem; }
.clock { min-width: 3.2rem; text-align: center; font: italic 1.05rem/1 Georgia, serif; font-variant-numeric: lining-nums tabular-nums; }
.toolbar, .clock-bar { padding: 0.4rem; justify-content: center; --gap: 0.5rem; }
.hint { padding: 0.25rem 0.8rem; justify-content: center; font-size: 0.85rem; text-align: center; }
.hint p { margin: 0; }
.hint select { width: auto; }
.forging { display: flex; align-items: center; gap: 0.5rem; }
.toolbar .icon[aria-pressed="true"] { color: #141b2d; background: #dfe8fb; }

.timeline { position: fixed; inset: auto 0.5rem 0.75rem; max-width: min(30rem, 100vw - 16rem); margin-inline: auto; font-size: 0.82rem; font-variant-numeric: tabular-nums; }
.timeline.on-top { inset: 0.75rem 0.5rem auto; }
.timeline .entry { margin-top: 0.4rem; padding-top: 0.4rem; border-top: 1px solid rgb(255 255 255 / 0.12); }
.timeline header { display: flex; align-items: center; gap: 0.25rem; }
.timeline h2 { flex: 1; margin: 0; font: italic 1.2rem/1.3 Georgia, serif; font-variant-numeric: lining-nums tabular-nums; }
.timeline .span { display: flex; align-items: center; gap: 0.6rem; color: #b9c5de; }
.timeline input { flex: 1; min-width: 0; height: 2rem; }
.timeline .legend { margin: 0; color: #b9c5de; }

.zoom { position: fixed; right: 0.25rem; bottom: 0.25rem; width: 12rem; height: 0; }

.names { position: fixed; inset: 0; overflow: hidden; pointer-events: none; }
.names span {
  position: absolute;
  transform: translate(-50%, 0.55em);
  padding: 0 0.45em;
  border-radius: 1em;
  font: italic 600 0.75rem/1.35 Georgia, serif;
  background: rgb(255 255 255 / 0.7);
  transition: color 1.5s, background-color 1.5s;
}
.names.night span { background: rgb(20 27 45 / 0.55); }

.news { position: fixed; top: 0.75rem; left: 0.75rem; width: 17rem; font-size: 0.82rem; }
.news.folded { padding-block: 0.25rem; }
.news .title { display: flex; align-items: center; justify-content: space-between; }
.news .title button { margin: -0.25rem -0.5rem -0.25rem 0; }
.news h1 { margin: 0; font: italic 1.2rem/1.3 Georgia, serif; letter-spacing: 0; }
.news .census { margin: 0.15rem 0 0; font-variant-numeric: tabular-nums; color: #b9c5de; }
.news ul { margin: 0; padding: 0; max-height: 9.6rem; overflow-y: auto; list-style: none; }
.news li:first-child { margin-top: 0.4rem; }
.swatch { display: inline-block; flex: none; width: 0.7em; height: 0.7em; margin-right: 0.5em; border-radius: 50%; }
.news li button { display: block; width: 100%; padding: 0.15rem 0; text-align: start; }
.news li button:hover { text-decoration: underline; }
.latest { margin-inline: -0.35rem; }
.latest .choice { margin-top: 0.4rem; padding: 0.3rem 0.35rem; border-radius: 0.4rem; background: rgb(255 224 138 / 0.1); }

.forged { padding: 0 0.5em; border-radius: 1em; font-size: 0.72rem; font-weight: 600; white-space: nowrap; color: #141b2d; background: #ffe08a; }
.choice { display: block; width: 100%; outline-offset: -2px; }
.choice:hover { background: rgb(255 255 255 / 0.08); }
.entry { display: grid; grid-template-columns: auto 1fr; gap: 0.05rem 0.6rem; text-align: start; font-variant-numeric: tabular-nums; }
.entry .time, .entry .changes { color: #b9c5de; }
.entry .changes { grid-column: 2; display: flex; flex-wrap: wrap; align-items: center; gap: 0.1rem 0.8rem; font-size: 0.92em; }

.wolf { position: fixed; top: 0.75rem; right: 0.75rem; width: 17rem; font-size: 0.82rem; }
.wolf header { display: flex; align-items: center; justify-content: space-between; }
.wolf h2 { margin: 0; font: italic 1rem/1.3 Georgia, serif; }
.wolf p { margin: 0; }
.wolf .doing { color: #b9c5de; }
.wolf dl { display: grid; grid-template-columns: auto 1fr 2.2em; gap: 0.15rem 0.6rem; align-items: center; margin: 0.5rem 0; }
.wolf dt, .wolf dd { margin: 0; font-size: inherit; }
.wolf .number { text-align: end; }
.gauge { height: 0.4rem; border-radius: 1rem; overflow: hidden; background: rgb(255 255 255 / 0.15); }
.gauge span { display: block; height: 100%; background: #bcd0f7; }
.judgment.turn_back { color: #ffb3a7; }
.judgment.press_on { color: #ffe08a; }

.heading { display: flex; align-items: center; justify-content: space-between; }
.heading h2 { margin: 0; font: italic 1.3rem/1.3 Georgia, serif; }
dialog { --background: #161d30; --card: #161d30; --popover: #161d30; background: #161d30; }
dialog::backdrop { background: rgb(10 16 34 / 0.25); backdrop-filter: none; }
dialog.standings { display: grid; grid-template-rows: auto minmax(8rem, 1fr) auto auto; gap: 0.6rem; width: min(30rem, 100vw); }
dialog.standings > * { margin: 0; min-width: 0; }
.standings h3 { font-size: 0.95rem; }
.standings .link { color: inherit; }
/* The columns share the sheet's width by what's in them, so that none has to be scrolled to. */
.standings table { table-layout: auto; width: 100%; min-width: 0; }
.standings :is(th, td) { width: auto; max-width: none; padding-inline: 0.4rem; }
.ledger { display: grid; grid-template-columns: 1fr auto; gap: 0.1rem 1rem; font-size: 0.85rem; }
.ledger dt, .ledger dd { margin: 0; font-size: inherit; }
.ledger dd { text-align: end; }
.ledger :is(dt, dd):last-of-type { color: inherit; font-weight: 600; }
dialog.chronicle { display: grid; grid-template-rows: auto auto minmax(0, 1fr); gap: 0.6rem; width: min(26rem, 100vw); }
dialog.chronicle > * { margin: 0; min-width: 0; }
.chronicle ol { padding: 0; overflow-y: auto; list-style: none; font-size: 0.9rem; }
.chronicle li { margin: 0; border-top: 1px solid rgb(255 255 255 / 0.08); }
.chronicle .choice { padding: 0.5rem 0.4rem; }
.chronicle .empty { align-self: start; }

/* A wide window has the buttons that zoom in its corner, and the bars keep out of that. */
@media (width > 48rem) {
  .bars { margin-inline: 7.25rem; }
}

/* A low one has no height to spare, so the bars take more of its width, to stay side by side. */
@media (max-height: 30rem) {
  .bars { margin-inline-start: 0; }
}

/* In a low window or a narrow one, the buttons of each bar close up. */
@media (max-height: 30rem), (max-width: 40rem) {
  .toolbar, .clock-bar { padding: 0.3rem; --gap: 0; }
}

/* On a phone that's held sideways, Forge's controls are as high up as the news, and keep clear of it. */
@media (min-width: 40rem) and (max-height: 30rem) {
  .hint:has(.forging) { margin-left: 17.5rem; }
}

/* On a phone, the panels span the window and say less. */
@media (max-width: 40rem) {
  .news, .wolf { inset: 0.5rem 0.5rem auto; width: auto; }
  .news ul { max-height: 3.6rem; }
  .timeline { max-width: none; }
  .toolbar .segmented svg { display: none; }
  .toolbar .segmented button { padding-inline: 0.55rem; }
  main:has(.wolf) .news { display: none; }
}

/* On an upright phone, five columns only fit with the arrows for sorting under their headings. */
@media (max-width: 30rem) {
  dialog.standings { padding-inline: 0.75rem; }
  .standings .heading { padding-inline-end: 0.4rem; }
  .standings .data-table { padding-inline: 0; }
  .standings :is(th, td) { padding-inline: 0.3rem; font-size: 0.875rem; }
  .standings th button { flex-direction: column; gap: 0; height: auto; margin: 0 -0.3rem; padding: 0.25rem 0.3rem; }
}
