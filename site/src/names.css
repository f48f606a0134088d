text {
  stroke: var(--deep);
  stroke-width: 0.16em;
  stroke-linejoin: round;
  paint-order: stroke;
  font-family: var(--font-lettering);
  font-weight: 600;
  letter-spacing: 0.05em;
  dominant-baseline: central;
  text-anchor: middle;
  text-transform: uppercase;
}

/* The dark edge cuts each pen's line that a leader crosses. */
.leader { fill: var(--ink); stroke: var(--deep); stroke-width: 0.28em; stroke-linejoin: round; paint-order: stroke; }
rect { rx: 0.2em; fill: var(--deep); stroke: var(--ink); stroke-width: calc(0.6px + 0.05em); }
