.drawing { display: block; width: 100%; height: 100%; overflow: visible; user-select: none; }
.ink { stroke-width: 1.5; stroke-opacity: 0.75; }
.old-ink { stroke-width: 1.5; stroke-opacity: 0.1; animation: drying 5s ease-in; }

.candidate text {
  fill: currentColor;
  stroke: var(--paper);
  stroke-width: 5;
  stroke-linejoin: round;
  paint-order: stroke;
  font: 600 15px var(--font-lettering);
  letter-spacing: 0.05em;
  text-anchor: middle;
  text-transform: uppercase;
}

@keyframes drying {
  from { stroke-opacity: 0.75; }
}
