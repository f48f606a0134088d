.prompter { grid-area: prompter; border: 1px dashed var(--gold); }
.prompter > * { background: var(--deep); }
.prompter p { display: flex; justify-content: space-between; align-items: baseline; gap: 0.3rem; margin: 0; }

.slider { padding: 0.5rem 1rem 0; }
.slider h2 { flex-wrap: nowrap; column-gap: 0.5rem; color: var(--gold); white-space: nowrap; }
.slider small { color: var(--ink); font-variant-numeric: tabular-nums; }
.slider input { display: block; width: 100%; height: 1.7rem; min-height: 0; margin: 0; padding: 0; accent-color: var(--gold); }
.ends { padding: 0 1rem; color: var(--faded); font-size: 0.72rem; text-align: center; }

/* The lanes are inset by half of the slider's thumb, so that they lie under its travel. */
ul { margin: 0; padding: 0 calc(1rem + 8px) 0.6rem; list-style: none; font-size: 0.78rem; line-height: 1.3; }
li { margin: 0; padding-top: 0.15rem; }
li svg { display: block; width: 100%; height: 0.4rem; background: var(--hairline); fill: currentColor; }
.need { color: var(--ink); white-space: nowrap; font-variant-numeric: tabular-nums; }

/* This is where the margin is narrowest. */
@media (min-width: 1101px) and (max-width: 1350px) {
  ul, .slider small { font-size: 0.66rem; }
}
