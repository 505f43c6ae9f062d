@import "stet/look";

@palette { color: #ffc94d; gray: cool }

:root {
  --radius: 10px;
  --ink: #17112a;
  --font-heading: ui-rounded, "Avenir Next", "Trebuchet MS", system-ui, sans-serif;
}

body { background: var(--ink) }

.game {
  display: grid;
  grid-template: auto minmax(16rem, 1fr) auto / minmax(0, 1fr);
  height: 100dvh;
  background: var(--ink);
}

.game > header {
  display: flex;
  align-items: center;
  gap: 0.5rem 1.25rem;
  padding: 0.5rem 1.25rem;
}

h1 { margin: 0; font-size: 1.2rem }

.stage { position: relative; overflow: hidden }
.stage canvas { position: absolute; inset: 0; width: 100%; height: 100% }
.stage .action { cursor: crosshair; touch-action: none }

/* The robots in picture/robot.stet have the same colors. */
.waiting { --tone: #ffc94d }
.linked { --tone: #62dcd8 }
.across { --tone: #b6f078 }
.fallen { --tone: #a9a6cf }

.tally { display: flex; gap: 1.25rem; margin: 0 0 0 auto }
.tally div { display: flex; align-items: baseline; gap: 0.4rem }
.tally dt { color: #cfc8e6; font-size: 0.85rem }

.tally dd {
  order: -1;
  min-width: 3ch;
  margin: 0;
  color: var(--tone);
  font-size: 1.35rem;
  font-weight: 700;
  font-variant-numeric: tabular-nums;
  text-align: right;
}

.controls {
  display: grid;
  grid-template-columns: repeat(3, minmax(0, 15rem)) auto;
  align-items: center;
  justify-content: center;
  gap: 0.6rem 2rem;
  padding: 0.7rem 1.25rem;
}

.setting { display: grid; grid-template-columns: 1fr auto; gap: 0.15rem; font-size: 0.9rem }
.setting span { color: #cfc8e6 }
.setting b { font-variant-numeric: tabular-nums }
.setting input { grid-column: 1 / -1; width: 100%; accent-color: #ffc94d }

.actions { display: flex; align-items: center; gap: 0.4rem }
.actions .primary { min-width: 8.5rem; min-height: 2.75rem; font-size: 1.05rem; font-weight: 700 }

.canyons { display: flex; gap: 0.15rem }
