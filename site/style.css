@import "stet/look";

@palette { color: #d42a45; gray: warm }

:root {
  --ink: #33243a;
  --paper: #fff8e8;
  --radius: 12px;
  --font-sans: ui-rounded, "Trebuchet MS", system-ui, sans-serif;
  --font-heading: Georgia, "Iowan Old Style", serif;
}

.clockwise { --way: #d9530b }
.counterclockwise { --way: #0f7f9c }

main { position: fixed; inset: 0; overflow: hidden; color: var(--ink); background: var(--ink); outline: none }
canvas { display: block; width: 100%; height: 100% }

.panel {
  margin: 0;
  background: var(--paper);
  border: 2px solid var(--ink);
  border-radius: 14px;
  box-shadow: 0 4px 0 #33243a55;
}

/* The first screen */

.welcome {
  position: absolute;
  right: 4vw;
  top: 50%;
  translate: 0 -50%;
  width: min(25rem, 44vw);
  max-height: 96%;
  overflow: auto;
  padding: 1.75rem;
  display: grid;
  gap: 1rem;
  font-size: 1rem;
}
.welcome h1 { font-size: 3.25rem; line-height: 1; font-style: italic; font-weight: 700; color: #d42a45 }
.welcome h1 small { display: block; margin-top: .3rem; font-size: .55em; color: var(--ink) }
.welcome ul { display: grid; gap: .35rem; margin: 0; padding-left: 1.2rem }
.welcome button { min-height: 3rem; font-size: 1.1rem }

/* During a trip */

.top-left { position: absolute; top: 12px; left: 12px; display: grid; gap: 8px; justify-items: start }
.whereabouts { display: flex; align-items: center; gap: .5rem; padding: .4rem .8rem; font-size: 1.15rem; font-weight: 700 }
.door { padding: 0 .4em; border-radius: 6px; background: #476875; color: var(--paper); font-size: .85em }

.notice { position: absolute; inset: auto 12px 116px; margin: 0; text-align: center; pointer-events: none }
.notice span { display: inline-block; padding: .5rem 1rem; border-radius: 14px; background: #33243aee; color: var(--paper); font-size: 1rem }

.spin-controls {
  position: absolute;
  inset: auto 16px 16px;
  display: flex;
  align-items: center;
  justify-content: center;
  gap: 14px;
}
.wind {
  flex: none;
  display: grid;
  place-content: center;
  justify-items: center;
  gap: 0;
  width: 76px;
  height: 76px;
  border: 2px solid var(--ink);
  border-radius: 50%;
  background: var(--paper);
  color: var(--way);
  box-shadow: 0 4px 0 #33243a55;
  touch-action: none;
  user-select: none;
  -webkit-user-select: none;
}
.wind svg { width: 30px; height: 30px }
.wind small { color: inherit; font-size: .7rem; font-weight: 700 }
.wind.held { background: var(--way); color: white; translate: 0 3px; box-shadow: none }

.gauge {
  position: relative;
  width: 180px;
  height: 18px;
  overflow: hidden;
  border: 2px solid var(--ink);
  border-radius: 9px;
  background: linear-gradient(var(--ink), var(--ink)) center / 2px 100% no-repeat var(--paper);
}
.gauge i { position: absolute; height: 100%; background: var(--way) }
.gauge .clockwise { left: 50% }
.gauge .counterclockwise { right: 50% }

@media (pointer: coarse) {
  .spin-controls { justify-content: space-between }
  .wind { width: 92px; height: 92px }
  .wind small { display: none }
}

@media (max-width: 640px) {
  .welcome { inset: auto 12px 12px; translate: none; width: auto; padding: 1.1rem; gap: .6rem; font-size: .9rem }
  .welcome h1 { font-size: 2.2rem }
  .welcome h1 small { display: inline }
}
