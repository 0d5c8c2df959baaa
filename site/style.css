@import "stet/look";

:root {
  --radius: 12px;
  --font-sans: ui-rounded, "Nunito", system-ui, sans-serif;
  --shell: #fff6e6;
  --slate: rgb(22 20 38 / 0.8);
  --sand: #ffd98a;
}

html, body { height: 100%; margin: 0; overflow: hidden; background: #161426; }
main { position: fixed; inset: 0; display: grid; grid-template: 1fr auto / 100%; color: var(--shell); user-select: none; }
main p { margin: 0; }
canvas { position: fixed; inset: 0; width: 100%; height: 100%; touch-action: none; cursor: crosshair; }
canvas.with-boulders { cursor: grab; }
.cursor { position: fixed; display: none; width: 22px; height: 22px; border: 3px solid var(--sand); border-radius: 50%; outline: 2px solid var(--slate); translate: -50% -50%; pointer-events: none; }
.cursor small { position: absolute; top: 26px; left: 50%; padding: 0 6px; border-radius: 8px; background: var(--slate); color: var(--shell); white-space: nowrap; translate: -50% 0; }
canvas:focus ~ .cursor { display: block; }
.no-gpu { position: fixed; inset: 45% 1rem auto; text-align: center; }

/* A browser that takes a finger over, to scroll, ignores all the others until it lifts. */
.heading { touch-action: pinch-zoom; }
.tray, .dock, .report, button { touch-action: none; }

/* Buttons */
.tray { display: flex; gap: 2px; width: fit-content; padding: 4px; border-radius: 16px; background: var(--slate); pointer-events: auto; }
.tray button { min-height: 40px; padding: 0 12px; border: 0; background: none; box-shadow: none; color: var(--shell); font-weight: 600; }
.tray button:hover { background: rgb(255 255 255 / 0.14); }
.tray button[aria-pressed="true"] { background: var(--sand); color: #2b1c10; }
.tray svg { width: 19px; height: 19px; }
.count { min-width: 1.6em; border-radius: 1em; background: #c93a24; color: white; font-size: 0.75rem; line-height: 1.6; }
.tray label { display: flex; align-items: center; gap: 6px; min-height: 40px; padding: 0 10px; font-size: 0.875rem; font-weight: 600; white-space: nowrap; cursor: pointer; }

/* All that floats over the sky. It shares the signs' row, so it ends where the dock begins. */
.top { position: relative; z-index: 1; grid-area: 1 / 1; display: grid; grid-template: "heading desk time" minmax(0, 1fr) / auto minmax(0, 1fr) auto; align-items: start; gap: 8px; min-height: 0; padding: 14px 14px 4px; pointer-events: none; }
.time { grid-area: time; justify-self: end; }
.desk { grid-area: desk; align-self: stretch; display: flex; flex-direction: column; align-items: start; gap: inherit; min-height: 0; max-height: 18rem; }
.turn { display: flex; flex-wrap: wrap; gap: inherit; }
.turn .tray { align-items: center; }
.turn button { flex: none; }
.tray .go, .tray .go:hover { background: #6cc4f0; color: #0c2233; }
.forecast { padding: 0 8px; font-size: 0.875rem; line-height: 1.2; }

.dock { position: relative; margin: 0 14px 12px; display: flex; flex-wrap: wrap; align-items: end; justify-content: space-between; gap: 8px 16px; pointer-events: none; }
.dock section { display: grid; gap: 6px; }
.dock p { padding: 0 6px; font-size: 0.875rem; text-shadow: 0 1px 3px #000c; }
/* These take a press, as the trays do. The padding closes the gap between a long hint's lines. */
.legend, .hint span { pointer-events: auto; }
.hint span { padding-block: 0.2em; }
.tools { flex: 1 1 26rem; }
.dyes { justify-items: end; }
.pan { flex: 1 0 100%; accent-color: var(--sand); pointer-events: auto; }

/* Signs */
.heading { grid-area: heading; pointer-events: auto; display: grid; gap: 2px; width: 19rem; padding: 10px 14px; border-radius: 16px; background: var(--slate); font-size: 0.875rem; }
.heading h1 { margin: 0; color: var(--sand); font: 700 1.3rem/1.3 Georgia, serif; }
.heading svg { width: 100%; height: auto; }
.heading polyline { fill: none; stroke: #6cc4f0; stroke-width: 1.5; stroke-linecap: round; }
.heading circle { fill: var(--sand); }
.score { color: var(--sand); }
.species { display: flex; flex-wrap: wrap; justify-content: space-between; font-size: 0.75rem; white-space: nowrap; }
.crab { display: inline-block; width: 13px; height: 9px; margin-right: 4px; border-radius: 50%; }
.crab-green { background: #89b338; }
.crab-purple { background: #a255c4; }
.crab-red { background: #f35030; }

.signs { position: relative; grid-area: 1 / 1; margin: 0; padding: 0; list-style: none; pointer-events: none; }
.signs li, .probe { position: absolute; padding: 3px 9px; border-top: 3px solid var(--dye); border-radius: 8px; background: var(--slate); font-size: 0.8rem; line-height: 1.35; white-space: nowrap; pointer-events: none; }

/* A long report scrolls. Where even a few lines don't fit, it hangs over the dock until it's folded. */
.report { flex: none; max-width: 100%; margin: 0; padding: 0 14px; overflow-y: auto; scrollbar-color: var(--sand) transparent; border: 0; border-radius: 16px; background: #1c1a30; font-size: 0.875rem; pointer-events: auto; }
.report[open] { flex: 0 1 auto; min-height: 4rem; }
.report[open]:has(li) { min-height: 5.5rem; }
.report summary { position: sticky; top: 0; gap: 12px; min-height: 0; margin: 0; padding: 8px 0; background: #1c1a30; color: var(--sand); font-weight: 700; }
.report ol { margin: 0; padding: 0; list-style: none; }
.report li { margin: 0 0 2px; }
.report li::first-letter { color: var(--sand); font-weight: 700; }
.report .tries { padding: 2px 0 8px; color: #6cc4f0; font-weight: 600; }

@media (min-height: 641px) {
  .report .tries { position: sticky; bottom: 0; background: #1c1a30; }
}

/* draw/pins.stet places each pin's head and foot. */
.pin { position: fixed; width: 2px; background: var(--sand); box-shadow: 0 0 0 1px var(--slate); translate: -50% 0; pointer-events: none; }
.pin b { position: absolute; left: 1px; width: 22px; height: 22px; border-radius: 50%; background: var(--sand); box-shadow: 0 0 0 2px var(--slate); color: #2b1c10; font-size: 0.875rem; line-height: 22px; text-align: center; translate: -50% -50%; }

/* draw/layout.stet places each sign and its stem. */
.signs li { display: grid; margin: 0; text-align: center; }
.signs .unplaced { visibility: hidden; }
.stem { position: fixed; width: 2px; background: var(--dye); box-shadow: 0 0 0 1px var(--slate); }
.signs strong { color: var(--dye); }
.signs small { color: var(--shell); font-size: 0.72rem; }
.probe { left: clamp(8rem, var(--x), 100% - 8rem); translate: -50% -5.5rem; }

/* These are the dyes of draw/tint.stet. */
.livable { --dye: #0ae0c8; }
.hot { --dye: #ffb02e; }
.briny { --dye: #ff70bd; }
.fresh { --dye: #c8e2ff; }
.stale { --dye: #a48cf5; }
.ramp-heat { background: linear-gradient(90deg, #2b7bf0, #f4f0e6, #f03a1a); }
.ramp-salt { background: linear-gradient(90deg, #f0f6ff, #2b9bf0, #eb3a9c); }
.ramp-oxygen { background: linear-gradient(90deg, #5527b0, #2b9bf0, #b4ff6b); }
.ramp { width: 11rem; height: 10px; border-radius: 5px; }
.legend { display: flex; align-items: center; gap: 10px; }
.legend span::before { content: ""; display: inline-block; width: 10px; height: 10px; margin-right: 4px; border-radius: 50%; background: var(--dye); }

@media (max-width: 880px) {
  .top { grid-template: "heading time" auto "heading desk" minmax(0, 1fr) / auto minmax(0, 1fr); }
  .desk { align-items: end; }
  .turn { justify-content: end; }
  .turn button, .turn label { min-height: 32px; }
  .turn button, .turn label, .forecast { gap: 4px; padding: 0 7px; font-size: 0.75rem; }
}

@media (max-width: 640px) {
  .dock { margin-inline: 6px; justify-content: center; text-align: center; }
  .dock section { justify-items: center; }
  .tray button { gap: 3px; padding: 0 7px; font-size: 0.75rem; }
  .top { grid-template: "heading time" auto "desk time" minmax(0, 1fr) / minmax(0, 1fr) auto; gap: 4px; padding: 8px 8px 2px; }
  .heading { max-width: 100%; }
  .time { flex-direction: column; }
  .desk { align-items: start; }
  .turn { justify-content: start; }
  .report { padding-inline: 8px; font-size: 0.75rem; }
}

@media (max-width: 385px) {
  .tools svg { display: none; }
  .turn button, .turn label, .forecast { padding: 0 4px; font-weight: 400; }
  .dock p { gap: 6px; padding: 0; font-size: 0.75rem; }
}

@media (max-height: 480px) {
  .heading svg, .species, .signs small, .hint { display: none; }
}

/* The heading gives up the room that the tide's buttons take, so that the signs lose none. */
@media (max-width: 640px) and (max-height: 640px) {
  .heading { padding-block: 4px; font-size: 0.75rem; }
  .heading h1 { font-size: 1rem; }
  .heading svg { display: none; }
  .turn .tray { padding: 2px; }
  .turn button, .turn label { min-height: 28px; }
}

@media (max-width: 640px) and (max-height: 480px) {
  .heading h1 { position: absolute; clip-path: inset(50%); }
}
