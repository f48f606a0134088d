.frame { fill: none; stroke: var(--rule); }
.frame circle:first-child { fill: #0a244755; }
.struts { stroke-dasharray: 14 4 2 4; opacity: 0.6; }

.train { fill: var(--ink); fill-opacity: 0.04; stroke: var(--faded); stroke-opacity: 0.32; stroke-linejoin: round; }
.train > :last-child { fill: currentColor; fill-opacity: 0.07; stroke: currentColor; stroke-opacity: 0.5; stroke-width: 1.3; }

.arm { fill: color-mix(in srgb, currentColor 22%, var(--deep)); stroke: var(--ink); stroke-width: 1.1; }

.train.chosen, .train.chosen > :last-child { fill: currentColor; fill-opacity: 0.12; stroke: currentColor; stroke-opacity: 0.8; }
.arm.chosen { stroke: currentColor; stroke-width: 2; }
.destination { stroke-dasharray: 4 3; }
.course { fill: none; stroke-width: 1.6; stroke-dasharray: 7 7; opacity: 0.7; }

/* A swing often lies under its own pen's line, so it has to be much broader. */
.swing { fill: none; stroke: currentColor; stroke-width: 18; opacity: 0.45; }
