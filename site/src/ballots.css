path { fill: none; stroke-linecap: round; pointer-events: none; }

/* sheet.css makes these heavier on a phone. */
.ballot { stroke-width: 3.5; }
.halo { stroke: var(--deep); stroke-width: 10; stroke-opacity: 0.85; }
