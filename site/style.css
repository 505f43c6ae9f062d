@import "stet/look";

@palette { color: #ffc94d; gray: cool }

:root {
  --radius: 10px;
  --ink: #17112a;
  --font-heading: ui-rounded, "Avenir Next", "Trebuchet MS", system-ui, sans-serif;
}

body { background: var(--ink) }

.game {
  display: grid;
  grid-template: auto minmax(16rem, 1fr) auto / minmax(0, 1fr);
  height: 100dvh;
  background: var(--ink);
}

.game > header {
  display: flex;
  align-items: center;
  gap: 0.5rem 1.25rem;
  padding: 0.5rem 1.25rem;
}

h1 { margin: 0; font-size: 1.2rem }

.stage { position: relative; overflow: hidden }
.stage canvas { position: absolute; inset: 0; width: 100%; height: 100% }
