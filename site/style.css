@import "stet/look";

@palette { color: #ffc94d; gray: cool }

:root {
  --radius: 10px;
  --ink: #17112a;
  --panel: #1f1738;
  --font-heading: ui-rounded, "Avenir Next", "Trebuchet MS", system-ui, sans-serif;
}

body { background: var(--ink) }

.game {
  display: grid;
  grid-template: auto auto minmax(16rem, 1fr) auto / minmax(0, 1fr);
  height: 100dvh;
  background: var(--ink);
}

.game > header {
  display: flex;
  align-items: center;
  gap: 0.5rem 1.25rem;
  padding: 0.5rem 1.25rem;
}

h1 { margin: 0; font-size: 1.2rem }

.advice {
  z-index: 1;
  grid-area: 3 / 1;
  place-self: start center;
  max-width: calc(100% - 1.5rem);
  margin: 0.75rem 0 0;
  padding: 0.4rem 1rem;
  border-radius: 1.1rem;
  background: #17112ac0;
  color: white;
  text-align: center;
  pointer-events: none;
}

.set-aside { display: block; color: #ffc94d }
.set-aside svg { display: inline; vertical-align: -0.15em }

.par {
  z-index: 1;
  grid-area: 3 / 1;
  place-self: end start;
  margin: 0 0 0.6rem 1.25rem;
  color: #e9e2ff;
  font-size: 0.85rem;
  pointer-events: none;
}

.stage { position: relative; grid-area: 3 / 1; overflow: hidden }
.stage canvas { position: absolute; inset: 0; width: 100%; height: 100% }
.stage .action { cursor: crosshair; touch-action: none }

/* The words over the picture mustn't hide a robot that the player might choose. */
.stage .choosing { z-index: 2; cursor: pointer }

/* The robots in picture/robot.stet have the same colors. */
.waiting { --tone: #ffc94d }
.linked { --tone: #62dcd8 }
.across { --tone: #b6f078 }
.fallen { --tone: #a9a6cf }

.tally { display: flex; gap: 1.25rem; margin: 0 0 0 auto }
.tally div { display: flex; align-items: baseline; gap: 0.4rem }
.tally dt { color: #cfc8e6; font-size: 0.85rem }

.tally dd {
  order: -1;
  min-width: 3ch;
  margin: 0;
  color: var(--tone);
  font-size: 1.35rem;
  font-weight: 700;
  font-variant-numeric: tabular-nums;
  text-align: right;
}

.controls {
  display: grid;
  grid-row: 4;
  grid-template-columns: repeat(3, minmax(0, 15rem)) auto;
  align-items: center;
  justify-content: center;
  gap: 0.6rem 2rem;
  padding: 0.7rem 1.25rem;
}

.setting { display: grid; grid-template-columns: 1fr auto; gap: 0.15rem; font-size: 0.9rem }
.setting span { color: #cfc8e6 }
.setting b { font-variant-numeric: tabular-nums }
.setting input { grid-column: 1 / -1; width: 100%; accent-color: #ffc94d }

.actions { display: flex; align-items: center; gap: 0.4rem }
.actions .icon { color: #e9e2ff }
.actions .inviting { background: #3d3169; color: #ffc94d }
.actions svg { width: 1.2rem; height: 1.2rem }
.actions .primary { min-width: 8.5rem; min-height: 2.75rem; font-size: 1.05rem; font-weight: 700 }
.actions :is(.hint, .call) { min-height: 2.75rem; border-color: transparent; background: #3d3169 }
.actions :is(.hint, .call):hover:enabled { background: #4d3f83 }
.actions .call { margin-right: 0.6rem }
.actions .call[aria-pressed="true"]:enabled { background: #62dcd8; color: var(--ink) }

.canyons { display: flex; gap: 0.15rem }
.canyons button { flex-direction: column; gap: 0; height: auto; padding: 0.2rem 0.65rem; line-height: 1.2; white-space: nowrap }
button.ghost[aria-pressed="true"] { background: #3d3169 }
.stars { color: #a59dc4; font-size: 0.7rem; letter-spacing: 0.1em }
.stars b { color: #ffc94d; font-weight: inherit }

dialog { border: 1px solid #43376e; border-radius: 18px; background: var(--panel) }
dialog::backdrop { background: #17112a80; backdrop-filter: none }

/* Stet moves its notices into an open dialog, and these rules mustn't reach them. */
dialog > footer button:not(.primary) { border-color: transparent; background: #3d3169 }
dialog > footer button:not(.primary):hover { background: #4d3f83 }
dialog > p, dialog kbd { color: #cfc8e6 }

.result { width: min(24rem, 100vw - 2rem); margin-bottom: max(6rem, 14vh); text-align: center }
.result::backdrop { background: none }
.result h2 { margin: 0; font-size: 1.6rem }
.result > p { margin: 0 }
.result .best { font-size: 0.85rem }
.result ul { display: grid; gap: 0.4rem; width: fit-content; margin: 1rem auto; padding: 0 }
.result li { display: flex; align-items: center; gap: 0.6rem; margin: 0; color: #a59dc4; text-align: left }
.result li svg { width: 1.4rem; height: 1.4rem }
.result .met { color: white }
.result .met svg { color: #ffc94d; fill: currentColor }
.result footer { display: flex; justify-content: center; gap: 0.5rem; margin-top: 1rem }

.help { width: min(36rem, 100vw - 2rem) }
.help ul { padding-left: 1.1rem }
.help b { color: #62dcd8 }

/* The buttons stay in view, or giving Play the focus would scroll the help to its end. */
.help footer {
  position: sticky;
  bottom: 0;
  display: flex;
  flex-wrap: wrap;
  justify-content: end;
  gap: 0.5rem;
  background: var(--panel);
  box-shadow: 0 0.5rem 0 1rem var(--panel);
}

.help .shortcuts { display: block; columns: 2; column-gap: 2rem; font-size: 0.85rem }

@media (max-width: 1180px) {
  .game > header { flex-wrap: wrap; row-gap: 0.1rem }
  .canyons { order: 1; justify-content: center; width: 100% }
  .controls { column-gap: 1.25rem }
  .actions .primary { min-width: 5.5rem }
}

/* Any narrower, and the buttons would squeeze the sliders, so they get a row of their own. */
@media (max-width: 860px) {
  .controls { grid-template-columns: repeat(3, minmax(0, 1fr)) }
  .actions { grid-column: 1 / -1 }
  .actions .primary { flex: 1 }
}

/* A phone that's upright. */
@media (max-width: 720px) {
  h1 { width: 100%; font-size: 1.05rem; text-align: center }
  .game > header { padding: 0.5rem 0.25rem 0.3rem }
  .canyons { gap: 0 }
  .canyons button { flex: 1; min-width: 0; padding-inline: 0; font-size: 0.72rem }
  .tally { order: 2; justify-content: space-evenly; gap: 0; width: 100% }
  .tally div { gap: 0.25rem }
  .tally dt { font-size: 0.75rem }
  .tally dd { font-size: 1.1rem }
  .advice { font-size: 0.85rem }
  .par { max-width: 5.6rem; margin-left: 0.4rem; font-size: 0.72rem }
  .controls { gap: 0.4rem 0.9rem; padding: 0.6rem 0.75rem }
  .setting { font-size: 0.8rem }
}

/* A phone on its side has no height to spare, so the controls go beside the picture. */
@media (max-height: 500px) and (min-width: 560px) {
  .game { grid-template: auto auto minmax(0, 1fr) / minmax(0, 1fr) 13.5rem }
  .game > header { grid-column: 1 / -1; flex-wrap: nowrap; gap: 0.5rem; padding: 0.15rem 0.5rem }
  h1 { position: absolute; width: 1px; height: 1px; overflow: hidden; clip-path: inset(50%) }
  .canyons { order: 0; width: auto }
  .canyons button { flex: none; padding-inline: 0.35rem; font-size: 0.72rem }
  .tally { gap: 0.3rem; width: auto }
  .tally div { flex-direction: column; align-items: center; gap: 0; line-height: 1.1 }
  .tally dt { font-size: 0.7rem }
  .tally dd { font-size: 1rem; text-align: center }
  .advice { margin-top: 0.25rem; padding-block: 0.2rem; font-size: 0.75rem }
  .controls { grid-area: 2 / 2 / 4; grid-template-columns: minmax(0, 1fr); align-content: space-evenly; gap: 0; padding: 0 0.6rem }
  .result { margin-bottom: auto }
}

/* On a phone, either way up, the three buttons with words fill a row and the icons go below. */
@media (max-width: 560px), (max-height: 500px) {
  .actions { flex-wrap: wrap; justify-content: space-between; gap: 0.2rem 0 }
  .actions :is(.primary, .hint, .call) { min-width: 0; margin: 0; padding-inline: 0 }
  .actions .primary { flex: 0 0 39% }
  .actions .hint { flex: 0 0 21% }
  .actions .call { flex: 0 0 36% }
  .actions .icon { width: 2.4rem; min-width: 0 }
}

/* A hint's outlines can be anywhere in a phone's small picture, so its words get the row above. */
@media (max-width: 720px), (max-height: 500px) {
  .advice.beside-outlines { grid-row: 2; max-width: none; margin: 0; padding: 0.15rem 0.5rem }
}
