canvas {
  position: absolute;
  inset: 0;
  width: 100%;
  height: 100%;
  touch-action: none;
  cursor: grab;
}

canvas:focus-visible { outline-offset: -4px }
canvas:active { cursor: grabbing }
canvas.drawing { cursor: crosshair }
canvas.correcting { cursor: pointer }
