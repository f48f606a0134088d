.clock { position: absolute; inset: 0.75rem 0.75rem auto 1rem; z-index: 1; display: flex; align-items: start; gap: 0.4rem; pointer-events: none; }
.clock p { margin: 0 auto 0 0; font: 2.4rem / 1 var(--font-heading); font-variant-numeric: lining-nums tabular-nums; }
.clock span { display: block; }
.clock button { min-width: 5.4rem; pointer-events: auto; }
.imminent { color: var(--gold); }
.clock .waiting, .clock [aria-pressed=true] { border-color: var(--gold); background: var(--gold); color: var(--deep); }
