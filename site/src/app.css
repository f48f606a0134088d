main {
  display: grid;
  grid-template:
    "title stage desk" auto
    "reigns stage desk" minmax(0, 1fr)
    / clamp(14rem, 18vw, 21rem) minmax(0, 1fr) clamp(22rem, 25vw, 27rem);
  height: calc(100dvh - 20px);
  margin: 10px;
  background: none;
  border: 1px solid var(--faded);
  outline: 1px solid var(--rule);
  outline-offset: 3px;
}

header { grid-area: title; display: grid; gap: 0.6rem; padding: 1rem; border-right: 1px solid var(--rule); }
header p { margin: 0; }
.stage { grid-area: stage; position: relative; min-height: 0; overflow: hidden; }
.desk { grid-area: desk; overflow-y: auto; border-left: 1px solid var(--rule); }
.desk > :global(section) { display: grid; gap: 0.55rem; padding: 0.75rem 1rem; border-bottom: 1px solid var(--rule); }
