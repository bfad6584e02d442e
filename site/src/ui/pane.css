.pane {
  position: relative;
  min-height: 0;
  margin: 0;
  overflow: hidden;
  border: 3px solid var(--pupil);
  border-radius: 14px;
}

canvas {
  position: absolute;
  inset: 0;
  width: 100%;
  height: 100%;
  cursor: grab;
  touch-action: none;
}

figcaption {
  position: absolute;
  top: 0;
  left: 0;
  margin: 0;
  padding: 2px 14px 5px 10px;
  border-bottom-right-radius: 12px;
  background: var(--pupil);
  color: var(--night);
  font-size: 0.9rem;
  pointer-events: none;
}

/* At the end, each picture crosses over to its rightful owner. */
.cured canvas { animation: cross-over 1.3s ease-in-out }
.juno { --from: 100% }
.otis { --from: -100% }

@keyframes cross-over {
  from { translate: var(--from); filter: brightness(4) }
}

@media (prefers-reduced-motion: reduce) {
  .cured canvas { animation: none }
}

@variant phone {
  figcaption { padding: 0 8px 2px 5px; white-space: nowrap }
}

@variant upright {
  figcaption { font-size: min(2.5vw, 0.75rem) }
}

@variant sideways {
  figcaption { font-size: min(1.3vw, 0.75rem) }
}

@variant small-sideways {
  figcaption { padding-inline: 3px; font-size: 1.2vw }
}
