.gearbox :global([role=tablist]) { display: grid; grid-template-columns: repeat(6, 1fr); gap: 0; margin: 0; overflow: visible; }
.gearbox :global([role=tab]) { display: grid; justify-items: center; gap: 0; height: auto; padding: 0.15rem 0 0.3rem; border-width: 0; background: none; font-size: 0.72rem; }
.gearbox :global([role=tab] .portrait) { width: 2rem; height: 2rem; }
.gearbox :global([role=tab][aria-selected=true]) { background: #ffffff1c; box-shadow: inset 0 -2px var(--ink); }
.gearbox :global([role=tabpanel]) { margin: 0; padding: 0; }

.controls { display: grid; gap: 0.35rem; }
.legend { display: flex; justify-content: space-between; color: var(--faded); font-size: 0.78rem; }
.line { display: grid; grid-template-columns: 3rem 1fr auto; align-items: center; gap: 0.5rem; min-height: 1.9rem; }
.line input { width: 100%; color: inherit; accent-color: currentColor; }
.value { display: flex; align-items: center; gap: 0.4rem; color: var(--ink); font-variant-numeric: tabular-nums; }
#length { justify-content: end; min-width: 3.5rem; }

.nudgers { display: flex; gap: 0.4rem; }
.nudgers button { flex: auto; gap: 0.3rem; height: 2rem; min-height: 0; padding: 0 0.3rem; font-size: 0.78rem; line-height: 1; white-space: normal; touch-action: manipulation; }

.tray { display: grid; grid-template-columns: repeat(8, minmax(0, 1fr)); margin-top: 0.2rem; }
.tray button { display: grid; grid-template-columns: 100%; gap: 0; height: auto; padding: 2px 1px; border-color: transparent; background: none; color: var(--faded); font: 0.72rem var(--font-lettering); }
.tray button:hover { border-color: var(--rule); }
.tray button[aria-pressed=true] { border-color: currentColor; background: #ffffff14; color: inherit; }
.tray svg { width: 100%; height: auto; max-height: 3rem; fill: currentColor; fill-opacity: 0.2; stroke: currentColor; stroke-linejoin: round; }

.forecast { display: flex; align-items: center; gap: 0.6rem; padding: 0.45rem 0.6rem; border: 1px dashed var(--rule); line-height: 1.35; }
.forecast.won { border: 1px solid var(--gold); background: #ffd36b14; }
.forecast :global(.portrait) { font-size: 1.2rem; }
.forecast p { margin: 0; }
