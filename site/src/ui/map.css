.map {
  position: relative;
  min-height: 0;
  border-radius: 14px;
  background: #3a355c;
}

canvas {
  position: absolute;
  inset: 0;
  width: 100%;
  height: 100%;
  touch-action: manipulation;
}

.clickable { cursor: pointer }
