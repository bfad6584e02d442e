.pane {
  position: relative;
  min-height: 0;
  margin: 0;
  overflow: hidden;
  border: 3px solid var(--pupil);
  border-radius: 14px;
}

canvas {
  position: absolute;
  inset: 0;
  width: 100%;
  height: 100%;
}

figcaption {
  position: absolute;
  top: 0;
  left: 0;
  margin: 0;
  padding: 2px 14px 5px 10px;
  border-bottom-right-radius: 12px;
  background: var(--pupil);
  color: var(--night);
  font-size: 0.9rem;
  pointer-events: none;
}
