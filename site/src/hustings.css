.rehearsed { outline: 1px dashed var(--gold); outline-offset: -1px; background: var(--deep); }
.rehearsed h2 { color: var(--gold); }

.board :global(div:has(> table)) { border: 0; background: none; box-shadow: none; overflow: visible; }
.board :global(table) { width: 100%; table-layout: fixed; background: none; }
.board :global(thead), .board :global(tr) { background: none; }

.board th, .board td {
  position: static;
  height: auto;
  padding: 2px;
  border: 0;
  background: none;
  box-shadow: none;
  font: 0.75rem var(--font-lettering);
  text-align: center;
}

.board th[scope=col] { padding: 0 0 3px; font: 0.63rem var(--font-sans); color: var(--faded); vertical-align: bottom; }
.board th :global(.portrait) { display: block; margin: auto; font-size: 0.9rem; }
.board th:first-child { width: 3.9rem; padding-inline: 0; font: 0.8rem var(--font-sans); text-align: left; }

.gauge, .blank { position: relative; height: 1.4rem; border: 1px solid var(--hairline); }
.blank { background: repeating-linear-gradient(-45deg, var(--hairline) 0 1px, transparent 1px 5px); }
.gauge i { position: absolute; inset: 0 auto 0 0; background: currentColor; opacity: 0.3; }
.gauge span { position: relative; color: var(--faded); line-height: 1.3rem; }
.gauge.vote { border-color: currentColor; box-shadow: 0 0 0 1px currentColor; }
.gauge.vote i { opacity: 0.45; }
.gauge.vote span { color: white; font-weight: 700; }

.board .votes td { padding-top: 4px; font-size: 1.05rem; color: var(--faded); }
.board .votes .leading { color: var(--gold); font-weight: 700; text-decoration: underline double; }
.board .sums > * { color: var(--faded); font-size: 0.7rem; }
