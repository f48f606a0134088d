.dial { fill: none; stroke: var(--rule); stroke-width: 1.2; }
.center-lines { stroke-dasharray: 26 6 3 6; opacity: 0.5; }
.gone { stroke: var(--gold); stroke-width: 3; }
.hand { fill: var(--gold); stroke: none; }
text { stroke: none; text-anchor: middle; }
.numeral { fill: var(--rule); font: 15px var(--font-lettering); }
.caption { fill: var(--gold); stroke: var(--paper); stroke-width: 6; stroke-linejoin: round; paint-order: stroke; font: italic 31px var(--font-heading); letter-spacing: 0.05em; animation: inking 2s; }
.bell { fill: var(--deep); stroke: var(--gold); stroke-width: 2.2; stroke-linejoin: round; }
.peal { stroke: var(--gold); stroke-width: 0.4; opacity: 0; }

@media (prefers-reduced-motion: no-preference) {
  .struck .bell { animation: swing 2s ease-in-out; }
  .struck .peal { animation: peal 2s ease-out; }
}

@keyframes inking {
  from { opacity: 0; }
}

@keyframes swing {
  10% { transform: rotate(32deg); }
  30% { transform: rotate(-26deg); }
  55% { transform: rotate(15deg); }
  80% { transform: rotate(-7deg); }
}

@keyframes peal {
  from { opacity: 1; }
  to { transform: scale(14); }
}
