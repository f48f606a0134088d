text {
  stroke: var(--paper);
  stroke-width: 0.3em;
  stroke-linejoin: round;
  paint-order: stroke;
  font-family: var(--font-lettering);
  font-weight: 600;
  letter-spacing: 0.05em;
  dominant-baseline: central;
  text-anchor: middle;
  text-transform: uppercase;
}

.leader { stroke-opacity: 0.8; vector-effect: non-scaling-stroke; }
