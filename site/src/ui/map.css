.chart {
  display: flex;
  min-height: 0;
  border-radius: 14px;
  background: #3a355c;
}

.map { position: relative; flex: 1 }

aside { display: grid; width: 128px; padding-inline: 4px 8px }

@variant map-without-key {
  aside { display: none }
}

canvas {
  position: absolute;
  inset: 0;
  width: 100%;
  height: 100%;
  touch-action: manipulation;
}

.clickable { cursor: pointer }
