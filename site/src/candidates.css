.handshake { stroke: white; stroke-linecap: round; }
.glow { stroke-width: 56; }
.dots { stroke-width: 5; stroke-dasharray: 0 9; }
.rack { fill: #0a2447dd; stroke: var(--faded); }

.candidate text {
  fill: currentColor;
  stroke: var(--paper);
  stroke-width: 5;
  stroke-linejoin: round;
  paint-order: stroke;
  font: 600 15px var(--font-lettering);
  letter-spacing: 0.05em;
  text-anchor: middle;
  text-transform: uppercase;
}

.planets { cursor: grab; }
.planets:active { cursor: grabbing; }
.handle { fill: transparent; }
.planets:hover .aimed-at { fill: #ffffff18; }
