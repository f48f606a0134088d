.clock { position: absolute; inset: 0.75rem 0.75rem auto 1rem; z-index: 1; display: flex; align-items: start; gap: 0.4rem; pointer-events: none; }
.clock p { margin: 0 auto 0 0; font: 2.4rem / 1 var(--font-heading); font-variant-numeric: lining-nums tabular-nums; }
.clock span { display: block; }
.clock button { min-width: 5.4rem; pointer-events: auto; }
.imminent { color: var(--gold); }
.clock .waiting, .clock [aria-pressed=true] { border-color: var(--gold); background: var(--gold); color: var(--deep); }

/* A small sheet only has room for these in its corners. */
@media (max-width: 1100px) {
  .clock { bottom: 0.75rem; }
  .clock .rehearse { position: absolute; bottom: 0; left: -0.2rem; }
}

@media (max-width: 800px) {
  .clock { inset: 0.4rem 0.4rem 0.4rem 0.6rem; display: grid; align-content: start; grid-template-columns: 1fr auto; gap: 0.25rem; }
  .clock p { grid-row: span 2; font-size: 1.6rem; }
  .clock button { min-width: 0; min-height: 0; height: 1.9rem; gap: 0.2rem; padding: 0 0.4rem; font-size: 0.75rem; }
}
