@import "stet/look";

@palette { color: #ffd24a; gray: cool }

:root {
  --night: #1b1830;
  --slate: #2a2645;
  --font-sans: ui-rounded, "Trebuchet MS", system-ui, sans-serif;
  --font-heading: var(--font-sans);
  --radius: 10px;
}

body { background: var(--night) }

/* src/scene/palette.stet has these colors too. */
.juno { --pupil: #ff8a3d }
.otis { --pupil: #22b8e0 }

.game {
  display: grid;
  grid-template-rows: auto minmax(0, 1fr) minmax(0, 0.9fr);
  gap: 10px;
  height: 100dvh;
  padding: 10px 14px 14px;
  background: var(--night);
}

.panes {
  display: grid;
  grid-template-columns: 1fr 1fr;
  gap: 10px;
}
