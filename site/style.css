@import "stet/look";

@palette { color: #d42a45; gray: warm }

:root {
  --ink: #33243a;
  --paper: #fff8e8;
  --radius: 12px;
  --font-sans: ui-rounded, "Trebuchet MS", system-ui, sans-serif;
  --font-heading: Georgia, "Iowan Old Style", serif;
}

.clockwise { --way: #d9530b }
.counterclockwise { --way: #0f7f9c }

main { position: fixed; inset: 0; overflow: hidden; color: var(--ink); background: var(--ink); outline: none }
canvas { display: block; width: 100%; height: 100% }

.panel {
  margin: 0;
  background: var(--paper);
  border: 2px solid var(--ink);
  border-radius: 14px;
  box-shadow: 0 4px 0 #33243a55;
}

/* The first screen */

.welcome {
  position: absolute;
  right: 1.25rem;
  top: 50%;
  translate: 0 -50%;
  width: min(24rem, 41vw);
  max-height: 96%;
  overflow: auto;
  padding: 1.75rem;
  display: grid;
  gap: 1rem;
  font-size: 1rem;
}
.welcome > * { margin: 0 }
.welcome kbd { border-color: var(--ink); color: var(--ink); font-weight: 700 }
.welcome h1 { font-size: 3.25rem; line-height: 1; font-style: italic; font-weight: 700; color: #d42a45 }
.welcome h1 small { display: block; margin-top: .3rem; font-size: .55em; color: var(--ink) }
.welcome ul { display: grid; gap: .35rem; margin: 0; padding-left: 1.2rem }
.welcome .choices { display: flex; flex-wrap: wrap; gap: .5rem }
.welcome button { flex: auto; min-height: 3rem; font-size: 1.1rem }

/* During a trip, the panels keep to the `Margins` in draw/camera.stet, and the marble keeps out of them. */

.top-left { position: absolute; top: 12px; left: 12px; display: grid; gap: 8px; justify-items: start }
.whereabouts { display: flex; align-items: center; gap: .5rem; padding: .4rem .8rem; font-size: 1.15rem; font-weight: 700 }
.door { padding: 0 .4em; border-radius: 6px; background: #476875; color: var(--paper); font-size: .85em }

.stickers { display: flex; align-items: center; gap: .3rem }
.stickers svg { fill: #ffd23f }
.way-on, .stickers, .errands { padding: .15rem .7rem; font-size: .9rem; font-weight: 700 }
.errands p { display: flex; align-items: center; gap: .3rem; margin: 0 }
.errands ul { margin: 0; padding: 0; list-style: none }
.errands li { margin: 0 }
.errands small { display: block; color: inherit; font-size: .92em; font-weight: 400 }
.progress { position: absolute; top: 12px; right: 12px; width: clamp(176px, 16vw, 230px); padding: 6px }
.toolbar button { width: 34px; min-width: 0; padding: 0 }
.toolbar { display: flex; gap: 2px; align-items: center }
.toolbar [role=timer] { flex: 1; padding-left: 4px; font-weight: 700; font-variant-numeric: tabular-nums }

.notices { position: absolute; inset: auto 12px 116px; text-align: center; pointer-events: none }
.notices p { margin: 0 }
.notices span { display: inline-block; max-width: 44rem; margin-top: 4px; padding: .5rem 1rem; border-radius: 14px; background: #33243aee; color: var(--paper); font-size: 1rem }

.spin-controls {
  position: absolute;
  inset: auto 16px 16px;
  display: flex;
  align-items: center;
  justify-content: center;
  gap: 14px;
}
.spin-controls > * { transition: opacity .2s }
.spin-controls.idle > * { opacity: .5 }
.wind {
  flex: none;
  display: grid;
  place-content: center;
  justify-items: center;
  gap: 0;
  width: 76px;
  height: 76px;
  border: 2px solid var(--ink);
  border-radius: 50%;
  background: var(--paper);
  color: var(--way);
  box-shadow: 0 4px 0 #33243a55;
  touch-action: none;
  user-select: none;
  -webkit-user-select: none;
}
.wind svg { width: 30px; height: 30px }
.wind small { color: inherit; font-size: .7rem; font-weight: 700 }
.wind.held { background: var(--way); color: white; translate: 0 3px; box-shadow: none }

.gauge {
  position: relative;
  width: 180px;
  height: 18px;
  overflow: hidden;
  border: 2px solid var(--ink);
  border-radius: 9px;
  background: linear-gradient(var(--ink), var(--ink)) center / 2px 100% no-repeat var(--paper);
}
.gauge i { position: absolute; height: 100%; background: var(--way) }
.gauge .clockwise { left: 50% }
.gauge .counterclockwise { right: 50% }

/* The map, and the sheets that show it */

.map { display: block; width: 100% }
.map polyline { fill: none; stroke-linejoin: round; stroke-linecap: round }
.map .stairs { stroke: #8a7480; stroke-width: 12 }
.map .trail { stroke: #d42a45; stroke-width: 5; opacity: .6 }
.map .visited { stroke: var(--ink); stroke-width: 8 }
.map .unvisited { stroke: #33243a40; stroke-width: 7; stroke-dasharray: 16 20 }
.map .star { fill: #ffd23f; stroke: var(--ink); stroke-width: 3; stroke-linejoin: round }
.map .sender, .map .addressee, .map .delivery { stroke: var(--ink); stroke-width: 3; stroke-linejoin: round }
.map .marble { fill: #e8384f; stroke: var(--ink); stroke-width: 9 }
.map text { text-anchor: middle; dominant-baseline: central; font-size: 50px; font-weight: 700 }
.map .room-name { font-family: var(--font-heading); font-style: italic; fill: var(--ink); stroke: #fff8e8cc; stroke-width: 10; paint-order: stroke }
.map .order circle { fill: var(--ink) }
.map .order text { fill: var(--paper) }

.letter {
  width: min(68rem, 96vw, max(138dvh, 44rem));
  max-width: none;
  max-height: 96dvh;
  border: 2px solid var(--ink);
  background: var(--paper);
  color: var(--ink);
}
/* A smaller map leaves room for the errands. */
.letter:has(.errand-list) { width: min(68rem, 96vw, max(118dvh, 44rem)) }
.letter header { display: flex; flex-wrap: wrap; align-items: center; gap: .6rem }
.letter h2 { flex: 1 1 15rem; margin: 0; font-family: var(--font-heading); font-size: 1.9rem; font-style: italic; color: #d42a45 }
.report { display: grid; grid-template-columns: minmax(0, 1fr) 12.5rem; gap: 1rem; align-items: start }
.report .zoomable-frame { background: none }
/* This leaves room for the zoom buttons. */
.report .map { padding-bottom: 2.6rem }
.itinerary { margin: 0; padding-left: 2rem; line-height: 2.1 }
.itinerary li { margin: 0; white-space: nowrap }
.itinerary .door { display: inline-block; width: 2.4em; line-height: 1.6; text-align: center }
.tricks { display: flex; flex-wrap: wrap; gap: .35rem; margin: .8rem 0 0; padding: 0; list-style: none }
.tricks li { margin: 0; padding: .1rem .7rem; border: 2px dashed #33243a44; border-radius: 1rem; color: #6b5870 }
.tricks .done { border: 2px solid var(--ink); background: #ffd23f; color: var(--ink); font-weight: 700 }
.errand-list { grid-column: 1 / -1; padding-top: .6rem; border-top: 2px dashed #33243a33 }
.errand-list h3 { margin: 0; font: inherit; color: #6b5870 }
.errand-list h3 b { font-size: 1.1rem; color: var(--ink) }
.errand-list ul { columns: 17.5rem; margin: 0; padding: 0; font-size: .8rem; list-style: none }
.errand-list li { margin: 0; break-inside: avoid }
.errand-list li b { white-space: nowrap }
.errand-list .done b { color: #14753e }
.figures { grid-column: 1 / -1; display: flex; flex-wrap: wrap; gap: .6rem 2.2rem; margin: 0; padding-top: .8rem; border-top: 2px dashed #33243a33 }
.figures div { display: block }
.figures .records { margin-left: auto }
.figures dt { font-size: .8rem; color: #6b5870 }
.figures dd { margin: 0; font-size: 1.1rem; font-weight: 700 }

@media (pointer: coarse) {
  .spin-controls { justify-content: space-between }
  .wind { width: 92px; height: 92px }
  .wind small { display: none }
}

/* A phone has other margins. These sizes are `phone_width` and `phone_height` in draw/camera.stet. */
@media (max-width: 640px), (max-height: 560px) {
  .welcome { padding: 1rem; gap: .6rem; font-size: .9rem }
  .welcome h1 { font-size: 2rem }
  .welcome h1 small { display: inline }
  .top-left { gap: 5px }
  .whereabouts { gap: .35rem; padding: .3rem .5rem; font-size: .85rem }
  .way-on, .stickers, .errands { padding: .1rem .4rem; font-size: .75rem; line-height: 1.4 }
  .notices span { padding: .25rem .6rem; font-size: .75rem; line-height: 1.3 }
  .progress { width: 160px }
  .toolbar button { width: 32px }
  .letter h2 { font-size: 1.4rem }
}

@media (max-width: 640px) {
  .welcome { inset: auto 12px 12px; translate: none; width: auto; font-size: .8rem; line-height: 1.35 }
  .welcome button { padding-inline: .4rem; font-size: .9rem }
  .report { grid-template-columns: minmax(0, 1fr) }
  .itinerary { columns: 2; column-gap: 2rem; font-size: .8rem }
}

@media (max-width: 350px) {
  .whereabouts { padding-inline: .3rem; font-size: .75rem }
}

@media (max-height: 560px) and (orientation: landscape) {
  .top-left { grid-template-columns: auto 1fr }
  .whereabouts, .errands { grid-column: span 2 }
  .notices { inset: auto 116px 38px }
  .spin-controls { align-items: end; justify-content: space-between }
}

@media (max-height: 460px) {
  .welcome { min-width: min(22rem, 90vw); padding: .7rem 1rem; gap: .4rem; font-size: .78rem; line-height: 1.3 }
  .welcome ul { gap: .15rem }
  .welcome button { min-height: 2.5rem; padding-inline: .4rem; font-size: .85rem }
}
