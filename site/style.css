@import "stet/look";
@palette { color: #f0b95a; gray: cool }

html, body { margin: 0; height: 100%; overflow: hidden; background: #0b1220; }
canvas { position: fixed; inset: 0; width: 100%; height: 100%; touch-action: none; }
.cross { position: fixed; z-index: 1; display: flex; translate: -50% -50%; font-size: 1.75rem; filter: drop-shadow(0 0 2px black); pointer-events: none; }
.alert { position: fixed; inset: 50% auto auto 50%; translate: -50% -50%; }

/* picture/colors.stet has the same five, for the canvas. */
.fruit-guava { --fruit: #ff7d8c; }
.fruit-mango { --fruit: #ffb53d; }
.fruit-palm { --fruit: #b4e04a; }
.fruit-cecropia { --fruit: #62e0d2; }
.fruit-fig { --fruit: #b583f5; }

:root { --font-size: 14px; --font-heading: "Iowan Old Style", Palatino, Georgia, serif; }
main { color: #e9edf5; }
.toasts { --toasts-inset: auto 1rem 8.5rem auto; }

.toast { background: #0b1322; }

.panel {
  position: fixed;
  box-sizing: border-box;
  padding: 0.6rem 0.75rem;
  border: 1px solid #ffffff1a;
  border-radius: 14px;
  background: #0b1322d9;
}
.panel p { margin: 0; }

.basket { inset: auto 0.5rem 0.75rem; max-width: 38rem; margin-inline: auto; display: grid; gap: 0.5rem; }
.advice { color: #b9c3d6; text-align: center; font-size: 13px; }
.advice strong { color: #ffe2a6; }
.kinds { display: flex; gap: 0.25rem; }
.kind {
  flex: 1;
  display: grid;
  justify-content: center;
  justify-items: center;
  gap: 0.15rem;
  padding: 0.3rem 0.2rem 0.45rem;
  border: 1px solid transparent;
  border-radius: 9px;
  color: var(--fruit);
  cursor: pointer;
}
.kind:hover { background: #ffffff10; }
.kind[aria-pressed="true"] { border-color: var(--fruit); background: #ffffff14; }
.year { display: flex; align-items: end; gap: 2px; height: 18px; }
.year i { width: 4px; border-radius: 1px; background: var(--fruit); opacity: 0.6; }
.year .now { background: white; opacity: 1; }

.controls { inset: 0.75rem 0.75rem auto auto; display: flex; gap: 2px; padding: 0.3rem; }
.controls [aria-pressed="true"] { color: #ffe2a6; background: #ffffff1c; }
.help[open] { display: grid; gap: 0.75rem; }
.help > * { margin: 0; }
.help h2 { outline: none; }

.progress { inset: 0.75rem auto auto 0.75rem; }
.progress h1 { margin: 0; font-size: 1.35rem; font-weight: 500; color: #fff3da; }
.progress dl { display: flex; gap: 1.1rem; margin: 0.4rem 0 0; }
.progress dl div { display: flex; flex-direction: column-reverse; }
.progress dt { font-size: 12px; font-weight: 400; color: #a9b5ca; }
.progress dd { margin: 0; font-weight: 600; font-variant-numeric: tabular-nums; }
.date { color: #b9c3d6; }
.date::first-letter { text-transform: uppercase; }

.waiting { inset: 50% auto auto 50%; translate: -50% -50%; width: min(22rem, 100% - 1rem); display: grid; gap: 0.75rem; padding: 1rem; }
.waiting h1 { margin: 0; font-size: 1.35rem; font-weight: 500; color: #fff3da; }
.waiting progress { width: 100%; }

.handover {
  display: flex;
  flex-direction: column;
  align-items: center;
  justify-content: center;
  gap: 0.2rem;
  padding-left: 0.6rem;
  border-left: 1px solid #ffffff1a;
  font-size: 12px;
  text-align: center;
  color: #b9c3d6;
}

/* A card scrolls if it has to, so that there's always room to see what it tells of. */
.story { inset: 4rem 0.75rem auto auto; width: 19rem; max-height: calc(100% - 13rem); overflow-y: auto; display: grid; gap: 0.4rem; color: #c9d2e3; }
.story h2 { margin: 0; font-family: var(--font-heading); font-size: 1.2rem; font-weight: 500; color: var(--fruit, #fff3da); }
.story .close { position: absolute; inset: 0.35rem 0.35rem auto auto; }
.story small { color: #a9b5ca; }
.trial { color: #ffcf70; }
.fruits { display: flex; flex-wrap: wrap; gap: 0 0.3rem; margin: 0; padding: 0; list-style: none; }
.fruits:empty::before { content: "none"; }
.fruits li { margin: 0; color: var(--fruit); }
.fruits li + li::before { content: "› "; color: #a9b5ca; }
.fruits b { display: inline-block; width: 16px; border-radius: 50%; background: #f4f6fb; color: #0b1220; font-size: 11px; line-height: 16px; text-align: center; }
.legend { font-size: 12px; line-height: 1.3; }

.stop-numbers { position: fixed; inset: 0; width: 100%; height: 100%; pointer-events: none; fill: #f4f6fb; }
.stop-numbers line { stroke: #f4f6fb; }
.stop-numbers circle { stroke: #0b1220; }
.stop-numbers text { fill: #0b1220; font-size: 12px; font-weight: 700; text-anchor: middle; dominant-baseline: central; }
/* The bat has to stay in sight as it passes under a number. */
.stop-numbers .over-bat circle { fill: none; stroke: #f4f6fb; }
.stop-numbers .over-bat text { fill: #f4f6fb; }

.notebook { --top: max(0.5rem, 50vh - 21rem); margin-top: var(--top); width: min(54rem, 100% - 1rem); max-width: none; max-height: calc(100% - var(--top) - 0.5rem); padding: 1rem; }
.notebook[open] { display: grid; grid-template-columns: repeat(auto-fit, minmax(min(18rem, 100%), 1fr)); gap: 0.75rem 1.5rem; align-content: start; }
.notebook > header { grid-column: 1 / -1; display: flex; align-items: center; justify-content: space-between; }
.notebook > section { display: grid; gap: 0.6rem; align-content: start; }
.notebook :is(h2, p, dl, ol, li, dd, header, section) { margin: 0; }
.notebook h2 { font-family: var(--font-heading); font-weight: 500; color: #fff3da; outline: none; }
.chart { width: 100%; max-width: 28rem; justify-self: center; font-size: 11px; fill: #a9b5ca; text-anchor: middle; }
.chart line { stroke: #ffffff1f; }
.chart .percent { text-anchor: end; }
.chart polyline { fill: none; stroke: var(--line); stroke-width: 2; stroke-linejoin: round; }
.chart circle { fill: var(--line); }
.current { --line: #ffcf70; }
.earlier { --line: #7fb2f0; }
/* It's the wider, so that it still shows where the two lines lie on each other. */
.chart .earlier polyline { stroke-width: 5; stroke-dasharray: 5 3; }
.lines { display: flex; justify-content: center; gap: 1rem; font-size: 12px; }
.lines span::before { content: ""; display: inline-block; width: 1.3rem; margin-right: 0.4rem; vertical-align: middle; border-top: 2px solid var(--line); }
.lines .earlier::before { border-top: 4px dashed var(--line); }
.meetings div { display: flex; justify-content: space-between; gap: 0.5rem; }
.meetings dt { font-weight: 400; color: #a9b5ca; }
.saplings { padding: 0; list-style: none; }
.saplings li { display: flex; align-items: center; gap: 0.5rem; border-bottom: 1px solid #ffffff14; }
.sapling { flex: 1; display: grid; grid-template-columns: 1fr auto; gap: 0 0.5rem; align-items: baseline; padding: 0.25rem 0.3rem; border-radius: 9px; text-align: start; cursor: pointer; }
.sapling:hover { background: #ffffff10; }
.sapling strong { color: var(--fruit); }
.sapling span { font-size: 12px; }
.sapling small { grid-column: 1 / -1; color: #a9b5ca; }
.notebook section > button { justify-self: start; }
.keeping[open] { display: grid; gap: 0.6rem; }
.keeping > * { margin: 0; }
.offer { display: grid; justify-content: start; gap: 0; height: auto; padding-block: 0.5rem; text-align: start; white-space: normal; }
.offer small { font-weight: 400; }

/* The controls only have room for the notebook's picture. */
@media (max-width: 900px) {
  .jotter span { display: none; }
}

@media (max-width: 760px) {
  .progress { inset: 0.5rem 0.5rem auto; display: flex; flex-wrap: wrap; align-items: baseline; justify-content: space-between; padding-block: 0.4rem; }
  .progress h1 { font-size: 1.05rem; }
  .progress dl { width: 100%; justify-content: space-between; margin-top: 0.1rem; }
  .date, .kind { font-size: 12px; }
  .controls { inset: auto 0.5rem 0.5rem; justify-content: space-between; gap: 0; }
  .controls button { min-width: 0; padding-inline: 0.4rem; }
  .basket { bottom: 3.7rem; padding: 0.4rem; }
  .story { inset: 6rem 0.5rem auto; width: auto; max-height: calc(100% - 14rem); }
  .toasts { --toasts-inset: auto 0.5rem 11.5rem auto; }
}

@media (max-width: 380px) {
  .controls button { padding-inline: 0.2rem; font-size: 12px; }
  .controls :is(.icon, .jotter) { flex: none; width: 1.6rem; }
  .kind { padding-inline: 0; font-size: 11px; }
  .handover { flex: 1; }
  .year { gap: 1px; }
  .year i { width: 3px; }
}

/* On a phone the basket makes way for a card, since a tap won't plant then. */
@media (max-height: 480px), (max-width: 760px) and (max-height: 860px) {
  main:has(.story) .basket { display: none; }
}

/* In the smallest windows, so do the figures. */
@media (max-height: 480px) and (max-width: 539px) {
  main:has(.story) .progress { display: none; }
  .story { top: 0.5rem; max-height: calc(100% - 8.5rem); }
  .story h2 { padding-right: 1.5rem; }
}

/* A phone that's held sideways has the card beside the land. */
@media (max-height: 480px) and (orientation: landscape) {
  .story { max-height: calc(100% - 4.5rem); }
}

@media (max-height: 480px) and (orientation: landscape) and (max-width: 539px) {
  .story { left: auto; width: 60%; }
}

@media (max-height: 480px) and (min-width: 540px) and (max-width: 760px) {
  .progress { right: auto; width: 45%; }
  .story { inset: 0.5rem 0.5rem auto auto; width: 48%; }
}

/* Toasts keep off a card and the notebook. Small ones need this much room: there are up to three,
   and two warnings besides. */
main { --toasts-room: 7.75rem; }
main:has(.toast:nth-of-type(4)) { --toasts-room: 12.75rem; }

@media (max-width: 760px), (max-height: 480px) {
  main:has(.story) .toast { margin-top: 0.25rem; padding-block: 0.2em; font-size: 12px; line-height: 1.25; }
}

/* Under a card that's as wide as the window, which gives up enough room for them and for a bat. */
@media (max-width: 760px) and (min-height: 481px) and (max-height: 860px) {
  main:has(.story) .toasts { --toasts-inset: auto 0.5rem 3.4rem auto; width: min(28rem, 100% - 1rem); }
  main:has(.toast) .story { max-height: calc(100% - 12.75rem - var(--toasts-room)); }
  .story { top: 5.5rem; gap: 0.2rem; padding-block: 0.4rem; font-size: 13px; }
}

/* Across the window from a card that's at one side. */
@media (min-width: 761px) and (max-height: 860px) {
  main:has(.story) .toasts { --toasts-inset: auto auto 8.5rem 0.75rem; }
}

@media (min-width: 761px) and (max-height: 480px) {
  main:has(.story) .toasts { --toasts-inset: auto auto 0.75rem 0.75rem; }
}

@media (min-width: 540px) and (max-width: 760px) and (min-height: 340px) and (max-height: 480px) {
  main:has(.story) .toasts { --toasts-inset: auto auto 3.4rem 0.5rem; width: 45%; }
}

/* The notebook makes room for them at its foot, so that its buttons stay put as they go. */
.notebook:has(.toast) { max-height: calc(100% - var(--top) - 0.75rem - var(--toasts-room)); }
main .notebook[open] .toasts { --toasts-inset: auto 0.5rem 0.5rem auto; width: min(28rem, 100% - 1rem); }
.notebook .toast { margin-top: 0.25rem; padding-block: 0.2em; font-size: 12px; line-height: 1.25; }
