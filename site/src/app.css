main {
  --desk-width: clamp(23rem, 25vw, 27rem);
  display: grid;
  grid-template:
    "title stage desk" auto
    "prompter stage desk" auto
    "reigns stage desk" minmax(0, 1fr)
    / clamp(14rem, 19vw, 21rem) minmax(0, 1fr) var(--desk-width);
  height: calc(100dvh - 20px);
  margin: 10px;
  background: none;
  border: 1px solid var(--faded);
  outline: 1px solid var(--rule);
  outline-offset: 3px;
}

header { grid-area: title; display: grid; gap: 0.6rem; padding: 1rem; border-right: 1px solid var(--rule); }
h1 span { white-space: nowrap; }
header p { margin: 0; }
.stage { grid-area: stage; position: relative; min-height: 0; overflow: hidden; container: stage / size; }
.desk { grid-area: desk; display: grid; grid-template-columns: 100%; overflow-y: auto; border-left: 1px solid var(--rule); }
.desk > :global(section) { display: grid; align-content: space-evenly; gap: 0.55rem; padding: 0.55rem 1rem; border-bottom: 1px solid var(--rule); }
.desk > :global(section:last-of-type) { border-bottom: 0; }

/* The paper beyond the drawing is pinched too, so the browser mustn't take a finger to scroll. */
.stage :global(.zoomable-frame) { touch-action: none; }

/* Here a row of zoom buttons could cover the promise, which leaves a seventh of the width free. */
@container stage (width < 500px) and (height >= 200px) {
  .stage :global(.zoomable-buttons) { flex-direction: column; inset: auto 0.25rem 0.4rem auto; }
  .stage :global(.zoomable-buttons button) { width: min(2rem, 14cqw - 0.25rem); min-width: 0; }
}

/* The fixer's report goes beside the desk, where it can't hide the votes. */
@media (min-width: 1101px) {
  main :global(.toasts) { --toasts-inset: auto calc(var(--desk-width) + 1.4rem) 4rem auto; }
}

/* With less room, everything else scrolls past the sheet, which stays in view. */
@media (max-width: 1100px) {
  main {
    /* The last row is flexible, or the sheet's height would be shared out to an empty row. */
    grid-template: "stage title" "stage prompter" "stage desk" "stage reigns" 1fr / minmax(0, 1fr) var(--desk-width);
    height: auto;
  }

  .stage { position: sticky; top: 10px; height: calc(100dvh - 22px); }
  header, main > :global(section.reigns) { border-right: 0; border-left: 1px solid var(--rule); }
  main > :global(section.prompter) { margin-left: 1px; box-shadow: -1px 0 var(--rule); }
  .desk { border-top: 1px solid var(--rule); }
}

@media (max-width: 600px), (max-width: 1100px) and (orientation: portrait) {
  :global(:root) { --stage-height: min(100vw, 52svh); }

  /* Otherwise the browser leaves a control under the sheet when it gets the focus. */
  :global(:root:not(:has(.stage :focus))) { scroll-padding-top: calc(var(--stage-height) + 0.5rem); }
  :global(:root:has(#cue):not(:has(.stage :focus))) { scroll-padding-top: calc(var(--stage-height) + 4rem); }
  :global(:root:has(#cue:focus):not(:has(.stage :focus))) { scroll-padding-top: 0; }

  main { display: block; margin: 0; border: 0; outline: 0; }
  header { gap: 0.3rem; padding-block: 0.7rem; }
  h1 { font-size: 1.8rem; }
  header, .desk, main > :global(section.reigns) { border: 0; }

  .stage {
    top: 0;
    z-index: 5;
    height: var(--stage-height);
    border-block: 1px solid var(--rule);
    background: var(--paper);
  }

  /* A rehearsal's slider stays under the sheet, while its lanes scroll away with the rest. */
  main > :global(section.prompter) { display: contents; }
  main :global(.prompter .slider) { position: sticky; top: var(--stage-height); z-index: 4; }

  /* The forecast comes before the gears, so that it's on the first screen. */
  .desk :global(.forecast) { order: -1; }
}
