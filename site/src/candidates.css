.handshake { stroke: white; stroke-linecap: round; }
.glow { stroke-width: 56; }
.dots { stroke-width: 5; stroke-dasharray: 0 9; }

.planets { cursor: grab; }
.planets:active { cursor: grabbing; }
.handle { fill: transparent; }
.planets:hover .aimed-at { fill: #ffffff18; }
