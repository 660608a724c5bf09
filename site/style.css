@import "stet/look";

@palette { color: #ffd966 }

/* These match the inks in src/drawing/pen.stet. */
:root {
  --paper: #123f85;
  --floor: #0e3470;
  --line: #b0d4ff;
  --rule: rgb(176 212 255 / 0.55);
  --yellow: #ffd966;
  --orange: #ffa840;
  --red: #ff8a7a;
  --green: #86efb6;
  --stencil: ui-monospace, Menlo, Consolas, monospace;
  --script: Georgia, "Times New Roman", serif;
  --font-sans: var(--stencil);
  --font-heading: var(--stencil);
  --font-size: 14px;
  --radius: 2px;
  --banner-row: 26px;
  --note-row: 48px;
  --timing-row: 24px;
}

body {
  margin: 0;
  padding: 12px;
  color: white;
  background: radial-gradient(ellipse at 45% 35%, #184c9b, var(--paper) 55%, #0d3068) fixed;
}

/* The sheet */

main {
  display: grid;
  grid-template: auto minmax(0, 1fr) / minmax(0, 1fr);
  height: calc(100dvh - 24px);
  min-height: 300px;
  border: 2px solid var(--line);
  background: none;
  color: white;
}

main > header {
  display: flex;
  align-items: center;
  gap: 6px 24px;
  padding: 6px 16px;
  border-bottom: 1px solid var(--rule);
}

button:not([role="tab"]) { border: 1px solid var(--rule); background: none; color: white; box-shadow: none; }
button:not([role="tab"]):hover { background: rgb(176 212 255 / 0.16); }
button.primary { border-color: var(--yellow); background: var(--yellow); color: var(--floor); font-weight: 700; }
button.primary:hover { background: #ffe699; }

h1 {
  margin: 0;
  font: italic 400 26px/1.2 var(--script);
  white-space: nowrap;
}

h2, dt {
  margin: 0;
  color: var(--line);
  font: 700 11px/1.5 var(--stencil);
  letter-spacing: 0.12em;
  text-transform: uppercase;
}

[role="tablist"] { gap: 6px; margin: 0; border: 0; box-shadow: none; overflow: visible; }

[role="tab"] {
  position: relative;
  justify-content: center;
  width: 32px;
  height: 32px;
  min-height: 0;
  padding: 0;
  border: 1px solid var(--rule);
  border-radius: 50%;
  box-shadow: none;
  color: var(--line);
}

[role="tab"][aria-selected="true"] { background: white; color: var(--floor); font-weight: 700; }

.seal {
  position: absolute;
  inset: auto -5px -4px auto;
  width: 15px;
  border-radius: 50%;
  background: var(--green);
  color: var(--floor);
  font: 11px/15px sans-serif;
  text-align: center;
}

.toolbar { display: flex; gap: 6px; margin-left: auto; }
.toolbar button { min-height: 32px; height: 32px; padding: 0 8px; font-size: 12px; white-space: nowrap; }
.toolbar button[aria-pressed="true"], .closer[aria-pressed="true"] { border-color: var(--yellow); color: var(--yellow); }

.drawing { display: flex; flex-direction: column; margin: 0; padding: 0; }

/* The banner has a row to itself, so that it never hides a warning. The row is kept while it's
   empty, or the plan would move under a player's aim. */
.board {
  position: relative;
  flex: 1;
  min-height: 0;
  display: grid;
  grid-template: minmax(var(--banner-row), auto) minmax(0, 1fr) / minmax(0, 1fr);
  place-items: center;
  background:
    linear-gradient(rgb(176 212 255 / 0.07) 1px, transparent 0) center / 24px 24px,
    linear-gradient(90deg, rgb(176 212 255 / 0.07) 1px, transparent 0) center / 24px 24px;
  transition: background-color 600ms;
}

.board.hushed { background-color: rgb(3 12 36 / 0.7); }

#stage {
  cursor: crosshair;
  outline: none;
  touch-action: none;
  -webkit-user-select: none;
  user-select: none;
  position: absolute;
  inset: 0;
  grid-area: 2 / 1;
}

/* The focus mark is a draftsman's trim line. It's under the canvases, so it can't hide anything. */
#stage:focus-visible:not(.focused-on-load)::before {
  content: "";
  position: absolute;
  inset: 1px;
  border: 2px dashed var(--yellow);
}

/* A closer view's floor would hide the mark, which then goes over it, but under all that moves. */
#stage.closer-view { isolation: isolate; }
#stage.closer-view #plan { z-index: -1; }

#stage canvas { position: absolute; inset: 0; width: 100%; height: 100%; }

.banner {
  grid-area: 1 / 1;
  align-self: start;
  margin: 0;
  padding: 2px 14px;
  background: var(--line);
  color: var(--floor);
  font: italic 15px/1.4 var(--script);
  text-align: center;
}

/* The stamp */

.stamp-card {
  --stamp: var(--green);
  position: relative;
  z-index: 1;
  grid-area: 1 / 1 / -1;
  display: grid;
  justify-items: center;
  gap: 12px;
  width: min(440px, 94%);
  padding: 28px 20px 20px;
  border: 1px solid var(--line);
  background: rgb(11 42 94 / 0.92);
  box-shadow: 0 12px 40px rgb(3 16 44 / 0.6);
  text-align: center;
}

@media (min-width: 1000px) {
  .stamp-card { justify-self: end; margin-inline: 32px; }
  .stamp-card.west { justify-self: start; }
}

.stamp-card.failed { --stamp: var(--red); }
.stamp-card p { margin: 0; font: italic 18px/1.35 var(--script); }
.stamp-card .tally, .stamp-card .witness, .stamp-card .disclaimer { color: var(--line); font: 13px var(--stencil); }
.stamp-card .row { justify-content: center; }

.stamp {
  margin-bottom: 8px;
  padding: 4px 14px;
  border: 5px double;
  border-radius: 6px;
  color: var(--stamp);
  font-size: clamp(17px, 4.5vw, 24px);
  rotate: -4deg;
}

@media (prefers-reduced-motion: no-preference) {
  .stamp { animation: thump 220ms ease-in; }
}

@keyframes thump { from { scale: 2.4; opacity: 0; } }

/* The strip under the plan. Its rows keep their height whatever comes and goes in them, or the
   plan would move under a player's aim. */

.timing {
  display: grid;
  grid-template: "chart tracing service button closer" var(--timing-row) / auto auto minmax(0, 1fr) auto auto;
  align-items: end;
  padding: 2px 16px 4px;
  border-top: 1px solid var(--rule);
  color: var(--line);
  font-size: 11px;
  line-height: 18px;
  letter-spacing: 0.12em;
  text-transform: uppercase;
}

/* The chart has a tick for each second. */
.chart {
  grid-area: chart;
  position: relative;
  width: 34vw;
  height: 100%;
  margin-right: 16px;
  border: solid var(--line);
  border-width: 0 1px 1px 0;
  background:
    linear-gradient(90deg, var(--line) 1px, transparent 0) left bottom / calc(100% / 6) 5px repeat-x,
    rgb(3 12 36 / 0.45);
  font-size: 10px;
  line-height: 11px;
  white-space: nowrap;
}

.chart > * { position: absolute; }
.chart .chance { top: 11px; bottom: 0; min-width: 2px; background: var(--green); }
.chart .mark { height: 100%; margin-left: -2px; padding-left: 3px; border-left: 2px solid var(--yellow); color: var(--yellow); }
.chart .first, .chart .last { padding-inline: 2px; letter-spacing: 0; text-transform: none; }
.chart .last { right: 0; }

.tracing { grid-area: tracing; margin-right: 10px; padding-inline: 4px; background: var(--line); color: var(--floor); }
.timing .go-over { grid-area: button; height: 100%; min-height: 0; margin-left: 12px; padding: 0 8px; font-size: 12px; letter-spacing: 0; }

/* It reaches into the strip's padding, so that it's easier to tap and the strip is no taller. */
.timing .closer { grid-area: closer; align-self: stretch; height: auto; min-height: 0; margin: -2px 0 -3px 8px; padding: 0 8px; font-size: 12px; letter-spacing: 0; }

/* Its focus ring would otherwise lie over the plan. */
.closer:focus-visible { outline-offset: -3px; }

/* The order of service */

.service { grid-area: service; display: flex; align-items: end; gap: 8px; }

.scale { position: relative; flex: 1; height: 18px; border: solid var(--line); border-width: 0 2px 1px 1px; }
.scale > * { position: absolute; bottom: 0; height: 100%; }
.scale .cue { z-index: 1; width: 2px; background: var(--orange); }
.scale .hush { background: rgb(3 12 36 / 0.6); padding-right: 4px; color: var(--red); text-align: right; }
.scale .elapsed { border-right: 2px solid var(--yellow); background: rgb(255 217 102 / 0.2); }

/* The slider overhangs the scale by half a thumb, so that the thumb's middle is on its moment. */
.slider { gap: 12px; }
.slider .moment { width: 9ch; color: var(--yellow); letter-spacing: 0; text-align: right; text-transform: none; }

/* If the walk stopped too early in the hush for the word to fit, it wraps out of sight. */
.slider .hush { overflow: hidden; }
.slider .hush::before { content: ""; display: inline-block; }

.slider input {
  z-index: 2;
  inset: -4px -8px;
  width: calc(100% + 16px);
  max-width: none;
  height: auto;
  min-height: 0;
  margin: 0;
  padding: 0;
  border: 0;
  background: none;
  appearance: none;
  cursor: ew-resize;
  touch-action: none;
}

.slider input::-webkit-slider-runnable-track { height: 18px; background: none; }
.slider input::-moz-range-track { background: none; }
.slider input::-webkit-slider-thumb { appearance: none; width: 16px; height: 18px; margin: 0; border: 2px solid var(--floor); border-radius: 4px; background: var(--yellow); }
.slider input::-moz-range-thumb { box-sizing: border-box; width: 16px; height: 18px; border: 2px solid var(--floor); border-radius: 4px; background: var(--yellow); }

/* The title block */

.drawing > footer { display: flex; height: 132px; border-top: 1px solid var(--rule); }
.drawing > footer > * { margin: 0; padding: 10px 16px; }
.drawing > footer > * + * { border-left: 1px solid var(--rule); }

.brief { flex: 4; overflow-y: auto; }
.brief p { margin: 4px 0 0; font: 16px/1.35 var(--script); }

.invitation { flex: 5; display: grid; align-content: space-evenly; }
.invitation p { margin: 0; font: 16px/1.35 var(--script); }
.invitation strong { display: block; color: var(--yellow); }

.going-over { flex: 4; display: grid; align-content: space-between; gap: 3px; min-width: 310px; }
.going-over p { margin: 0; color: var(--yellow); font: 16px/1.2 var(--script); }
.going-over div { display: grid; grid-template-columns: 1fr 1fr 56px; grid-auto-rows: 32px; gap: 4px; }
.going-over button { height: auto; min-height: 0; padding: 0 2px; font-size: 12px; line-height: 1.1; white-space: normal; }
.going-over .close { grid-area: 1 / 3 / 3; }
.going-over button[aria-disabled="true"] { opacity: 0.45; cursor: default; }

/* A reversed column stays scrolled to its end, where the latest note is. */
.notes { flex: 5; display: flex; flex-direction: column-reverse; overflow-y: auto; }
.notes > div { margin-bottom: auto; }
.notes p { margin: 4px 0 0; color: var(--line); font: italic 16px/1.35 var(--script); }
.notes ol { margin: 2px 0 0; padding-left: 24px; font-size: 12px; }
.notes li { margin: 0; line-height: 1.5; }
.notes li::marker { color: var(--red); }
.notes em { color: var(--red); font: italic 15px/1.2 var(--script); }

.readings { display: grid; align-content: space-evenly; gap: 0; grid-template-columns: none; width: 200px; }
.readings div { display: flex; justify-content: space-between; align-items: baseline; gap: 8px; }
.readings dd { margin: 0; font-size: 20px; line-height: 1.2; white-space: nowrap; }
.readings #best { color: var(--green); font-size: 11px; text-align: right; }
.readings .urgent { color: var(--red); }

/* The key */

dialog {
  width: min(680px, 94vw);
  max-width: none;
  border: 2px solid var(--line);
  background: var(--floor);
  color: white;
  font: 16px/1.3 var(--script);
}

dialog button { font-family: var(--stencil); }
dialog kbd { background: none; color: white; border-color: var(--rule); }
dialog header { display: flex; justify-content: space-between; align-items: center; }
dl.shortcuts { display: flex; flex-wrap: wrap; gap: 4px 18px; }
dl.shortcuts div { display: flex; flex-direction: row-reverse; align-items: center; gap: 6px; border: 0; }

.legend { display: grid; gap: 10px; margin: 12px 0; padding: 0; }
.legend li { display: grid; grid-template-columns: 44px 1fr; align-items: center; gap: 16px; margin: 0; }
.legend svg { fill: none; stroke: white; stroke-width: 2; }
.legend .yellow { stroke: var(--yellow); }
.legend .green { stroke: var(--green); }
.legend .orange { stroke: var(--orange); }
.legend .red { stroke: var(--red); }

/* A high-contrast theme takes away backgrounds, and leaves a drawing's own inks as they are. */

@media (forced-colors: active) {
  #stage, .legend svg { forced-color-adjust: none; background: var(--floor); }

  .chart { forced-color-adjust: none; --line: CanvasText; --yellow: CanvasText; background-color: Canvas; color: CanvasText; }
  .chart .chance { background: Highlight; }
  .scale .cue { background: CanvasText; }
  .scale .hush { border: 1px dashed; border-bottom: 0; background: none; }
  .scale .elapsed { border: solid Highlight; border-width: 2px 2px 0 0; background: none; }

  :is(.toolbar, .timing) button[aria-pressed="true"], [role="tab"][aria-selected="true"] {
    forced-color-adjust: none;
    border-color: Highlight;
    outline-color: CanvasText;
    background: Highlight;
    color: HighlightText;
  }

  .timing .closer[aria-pressed="true"]:focus-visible { outline-color: HighlightText; }
}

/* Smaller screens */

@media (max-width: 1100px) {
  .toolbar span, .closer span { display: none; }
  .drawing > footer > * { padding: 6px 10px; }
  .brief p, .invitation p, .going-over p, .notes p, .notes em { font-size: 14px; line-height: 1.2; }
  .invitation button { min-height: 32px; font-size: 12px; }
  .readings { width: 170px; }
}

@media (max-width: 760px), (max-height: 520px) {
  body { padding: 0; }
  main { height: 100dvh; border: 0; }
  main > header { gap: 4px 10px; padding: 4px 10px; }
  h1 { font-size: 18px; }
  .timing { padding: 2px 10px 3px; }
  .banner { font-size: 13px; }
  .stamp-card { gap: 8px; padding: 18px 12px 12px; }
  .stamp-card p { font-size: 15px; }
  .readings dd { font-size: 15px; }

  /* There's only room for the latest note. */
  .notes h2 { display: none; }
  .notes li:not(:last-child) { height: 0; overflow: hidden; }
}

@media (max-height: 520px) and (min-width: 480px) {
  .drawing > footer { height: auto; }
  .drawing > footer > * { padding: 6px 10px; }
  .brief { max-height: 30dvh; }
  .invitation { flex: 4; min-width: 275px; }
  .drawing > footer:has(.notes) { height: var(--note-row); }
  .drawing > footer > .notes { padding-block: 2px; }
  .drawing > footer:has(.notes) .brief, .readings div:has(#best), .invitation span { display: none; }

  /* There's no height to spare, so a walk is gone over from a column beside the plan. */
  .drawing:has(.going-over) {
    --banner-row: 34px;
    display: grid;
    grid-template: "board panel" minmax(0, 1fr) "timing timing" auto "notes readings" var(--note-row) / minmax(0, 1fr) 170px;
  }

  .drawing:has(.going-over) .banner { line-height: 15px; }
  .drawing:has(.going-over) > .timing { grid-area: timing; border-bottom: 1px solid var(--rule); }
  .drawing > footer:has(.going-over) { display: contents; }
  .drawing > footer > .going-over { grid-area: panel; min-width: 0; padding: 6px; border-left: 1px solid var(--rule); }
  .going-over ~ .readings { width: auto; }
  .going-over div { grid-template-columns: 1fr 1fr; }
  .going-over .close { grid-area: 3 / span 2; }
}

@media (max-height: 520px) and (min-width: 480px) and (max-width: 700px) {
  .invitation + .readings { display: none; }
  .chart { width: 29vw; margin-right: 10px; }
  .chart:has(.first) { min-width: 170px; }
}

@media (max-width: 760px) and (min-height: 521px), (max-width: 479px) {
  main > header { flex-wrap: wrap; column-gap: 0; padding-inline: 6px; }
  h1 { width: 100%; text-align: center; }
  [role="tablist"], .toolbar { gap: 2px; }
  [role="tab"] { width: 27px; height: 27px; }
  .toolbar button { width: 27px; padding: 0; }

  .timing { grid-template: "service closer" 19px / minmax(0, 1fr) auto; }
  .timing.playing { grid-template: "chart chart button closer" var(--timing-row) "tracing service service closer" 22px / auto minmax(0, 1fr) auto auto; }
  .chart { width: auto; margin: 0; }

  .drawing > footer { flex-direction: column; height: auto; }
  .drawing > footer > * { flex: none; border: 0; padding: 3px 10px; }
  .drawing > footer:has(.notes) .brief, .readings div:has(#best), .invitation span { display: none; }
  .invitation { gap: 6px; }
  .notes { height: var(--note-row); }
  .going-over { order: -2; min-width: 0; }
  .going-over p { min-height: 30px; line-height: 15px; }
  .going-over div { grid-template-columns: 9fr 6fr 10fr 10fr 7fr; gap: 3px; }
  .going-over button { font-size: 11px; }
  .going-over .close { grid-area: 1 / 5; }
  .readings { order: -1; display: flex; justify-content: space-between; width: auto; }
}

/* The longest stamp has to keep clear of the tools. */
@media (max-height: 560px) {
  .stamp-card { gap: 3px; padding: 9px 12px 6px; }
  .stamp-card p { font-size: 15px; }
  .stamp-card button { height: 32px; min-height: 0; }
  .stamp { margin-bottom: 6px; font-size: 17px; }
}

/* The tabs and the tools keep to one row, which pays for the chart's. */
@media (max-width: 359px) {
  main > header { padding-inline: 2px; }
  [role="tablist"], .toolbar { gap: 1px; }
  [role="tab"] { width: 25px; height: 25px; }
  .toolbar button { width: 25px; }
}

/* In the smallest windows, the title gives way and the brief scrolls. */
@media (max-height: 520px) and (max-width: 620px) {
  h1 { display: none; }
}

@media (max-height: 560px) and (max-width: 479px) {
  .brief { max-height: 15dvh; }
}

/* The longer notes take three lines here. */
@media (max-width: 479px), (max-height: 520px) and (max-width: 700px) {
  :root { --note-row: 64px; }
}

/* The longer banners take two lines here. */
@media (max-width: 480px) {
  :root { --banner-row: 34px; }
  .banner { line-height: 15px; }
}
