.prompter { grid-area: prompter; border: 1px dashed var(--gold); background: var(--deep); }
.prompter p { margin: 0; }

.slider { padding: 0.5rem 1rem 0; background: var(--deep); }
.slider h2 { flex-wrap: nowrap; column-gap: 0.5rem; color: var(--gold); white-space: nowrap; }
.slider small { color: var(--ink); font-variant-numeric: tabular-nums; }
.slider input { display: block; width: 100%; height: 1.7rem; min-height: 0; margin: 0; padding: 0; accent-color: var(--gold); }
.ends { display: flex; justify-content: space-between; padding: 0 1rem; font-size: 0.63rem; }
