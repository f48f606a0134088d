.body { fill: none; stroke: currentColor; stroke-width: 1.4; stroke-linecap: round; stroke-linejoin: round; }
.body circle, .body .solid { fill: color-mix(in srgb, currentColor 32%, var(--deep)); stroke-width: 2.2; }
.portrait { width: 1.9em; height: 1.9em; flex: none; overflow: visible; }
.sun { color: var(--gold); transition: color 3s; }
.sun.retired { color: var(--faded); }

.crown { fill: none; stroke: var(--gold); stroke-width: 1.2; animation: crowning 3s ease-in-out; }
.crown .guide { stroke-dasharray: 12 4 2 4; opacity: 0.6; }
.crown .rays { fill: color-mix(in srgb, var(--gold) 24%, #0a2447cc); stroke-width: 1.8; }
.crown .beams { stroke-width: 0.9; }
.crown .band { fill: var(--deep); stroke-width: 2; }

@keyframes crowning {
  from { transform: scale(0.2) rotate(-120deg); opacity: 0; }
}

@media (prefers-reduced-motion: reduce) {
  .crown { animation: none; }
}
