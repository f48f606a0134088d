.reigns { grid-area: reigns; overflow-y: auto; border-right: 1px solid var(--rule); }
.reigns p { margin: 0; }
.proclamation, .honors, .reigns > h2 { display: grid; gap: 0.3rem; padding: 0.7rem 1rem; border-top: 1px solid var(--rule); }
.ruler { font: 1.6rem / 1.1 var(--font-heading); color: var(--gold); }

.medals { display: grid; grid-template-columns: repeat(6, minmax(0, 1fr)); max-width: 22rem; gap: 4px; }
.medals span { display: grid; aspect-ratio: 1; padding: 2px; border: 1px dashed var(--rule); border-radius: 50%; }
.medals span :global(.portrait) { width: 100%; height: auto; opacity: 0.4; }
.medals .crowned { border: 1px solid var(--gold); box-shadow: 0 0 8px #ffd36b88; }
.medals .crowned :global(.portrait) { opacity: 1; }

.reigns .vacant {
  display: grid;
  place-items: center;
  width: 11rem;
  height: 11rem;
  margin: 0.5rem auto;
  padding: 1.4rem;
  border: 1px dashed var(--rule);
  border-radius: 50%;
  color: var(--faded);
  text-align: center;
}

.gallery { display: grid; grid-template-columns: repeat(auto-fit, minmax(10.5rem, 1fr)); column-gap: 1rem; margin: 0; padding: 0 1rem; list-style: none; text-align: center; }
.gallery li { margin: 0; padding: 0.25rem 0 1rem; }
.gallery button { display: block; width: min(100%, max(22vh, 8rem)); height: auto; margin: 0 auto 0.3rem; padding: 0; border-color: transparent; border-radius: 50%; background: none; cursor: zoom-in; }
.gallery q { display: block; font-size: 0.95rem; text-wrap: balance; }

.pressing { display: block; width: 100%; height: auto; stroke-width: 0.7px; }
.pressing :global(polyline) { vector-effect: non-scaling-stroke; }

.plate { width: min(94vw, 100dvh - 13rem); min-width: 18rem; max-width: none; text-align: center; }
.plate .pressing { margin-bottom: 0.75rem; stroke-width: 1.2px; }
.plate q { font-size: 1.4rem; }
.plate footer { justify-content: center; }
