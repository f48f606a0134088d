path { fill: none; stroke-linecap: round; pointer-events: none; }
.ballot { stroke-width: 3.5; }
.halo { stroke: var(--deep); stroke-width: 10; stroke-opacity: 0.85; }

@media (max-width: 600px), (max-height: 500px) {
  .ballot { stroke-width: 5.5; }
  .halo { stroke-width: 14; }
}
