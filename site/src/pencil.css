/* A press goes through to whatever real planet is underneath. */
.sketch { pointer-events: none; }

.pencil :global(.body) { stroke: color-mix(in srgb, currentColor 55%, white); }
.pencil :global(.body :is(circle, .solid)) { fill: var(--deep); fill-opacity: 0.7; stroke-width: 3; stroke-dasharray: 9 5 3 5; }
.pencil :global(text) { font-style: italic; text-transform: none; }

@media (prefers-reduced-motion: no-preference) {
  .sketch :global(:is(text, .leaders rect)) { transition: transform 0.15s; }
  .sketch :global(.leader) { transition: d 0.15s; }
}
