@import "stet/look";
@import "./layouts.css";

@palette { color: #ffd24a; gray: cool }

:root {
  --night: #1b1830;
  --slate: #2a2645;
  --gold: #ffd24a;
  --font-sans: ui-rounded, "Trebuchet MS", system-ui, sans-serif;
  --font-heading: var(--font-sans);
  --radius: 10px;
}

body { background: var(--night) }

/* src/scene/palette.stet has these colors too. */
.juno { --pupil: #ff8a3d }
.otis { --pupil: #22b8e0 }

.game {
  display: grid;
  grid-template: auto minmax(0, 1.05fr) auto minmax(0, 1fr) / minmax(0, 1fr);
  gap: 8px;
  max-width: 2000px;
  height: 100dvh;
  min-height: var(--least-height);
  margin: auto;
  padding: 8px 12px 12px;
  background: var(--night);
}

.game > header {
  display: flex;
  flex-wrap: wrap;
  align-items: center;
  justify-content: space-between;
  gap: 4px 12px;
}

h1 { margin: 0; font-size: 1.15rem }
hgroup p { margin: 0; font-size: 0.78rem; line-height: 1.2 }

.panes {
  display: grid;
  grid-template-columns: 1fr 1fr;
  gap: 8px;
}

.desk {
  display: grid;
  grid-template: "juno map otis" minmax(0, 1fr) / minmax(210px, 1fr) minmax(0, 3.6fr) minmax(210px, 1fr);
  gap: 8px;
}

.desk > .pad.juno { grid-area: juno }
.desk > .chart { grid-area: map }
.desk > .pad.otis { grid-area: otis }

dialog, .toast { background: var(--slate) }
.toasts { --toasts-inset: 72px 0 auto 0; margin-inline: auto }

@variant phone {
  h1 { font-size: 0.9rem }
}

@variant narrow-phone {
  .game > header { column-gap: 0 }
}

@variant upright {
  .game {
    grid-template-rows: auto minmax(0, 1fr) auto minmax(0, 2.2fr);
    gap: 6px;
    padding: 6px;
  }

  .game > header > ul { order: 1; width: 100% }
  .panes, .desk { gap: 6px }
  .desk { grid-template: "map map" minmax(0, 1fr) "juno otis" auto / 1fr 1fr }
}

@variant short-upright {
  .game { grid-template-rows: auto minmax(0, 1fr) auto minmax(0, 2.7fr); padding: 4px }
  .game, .panes, .desk { gap: 4px }
}

/* Each pupil's buttons are under a thumb. */
@variant sideways {
  .game {
    grid-template:
      "header header header" auto
      "left-view map right-view" minmax(0, 1fr)
      "juno map otis" auto
      "status status status" auto
      / minmax(min(170px, 24vw), 1fr) minmax(0, 1.9fr) minmax(min(170px, 24vw), 1fr);
    gap: 4px;
    padding: 4px 6px;
  }

  .game > header { grid-area: header; flex-wrap: nowrap; white-space: nowrap }
  .panes, .desk { display: contents }
  .pane.juno { grid-area: left-view }
  .pane.otis { grid-area: right-view }
  .status-bar { grid-area: status }
  .toasts { --toasts-inset: 0 0 auto 0 }
}

@variant small-sideways {
  h1, hgroup p { font-size: 0.65rem }
}
