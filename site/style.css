@import "stet/look";

@palette { color: #3f8cff }

/* A blueprint is white on blue, whatever the device prefers. */
:root {
  --paper: #0e2f5c;
  --deep: #0a2447;
  --ink: #eaf3ff;
  --faded: #a9c6ec;
  --rule: #5f87bd;
  --hairline: #ffffff24;
  --gold: #ffd36b;
  --font-sans: "Avenir Next", Avenir, "Segoe UI", "Liberation Sans", sans-serif;
  --font-heading: "Iowan Old Style", "Palatino Linotype", Palatino, Georgia, "Liberation Serif", serif;
  --font-lettering: ui-monospace, Menlo, Consolas, "DejaVu Sans Mono", monospace;
  --radius: 2px;
  --background: var(--paper);
  --card: var(--paper);
  --popover: var(--deep);
  --foreground: var(--ink);
  --muted-foreground: var(--faded);
  --border: var(--hairline);
  --ring: var(--gold);
}

body {
  font-size: 0.875rem;
  background:
    radial-gradient(ellipse at 48% 45%, #2a6ab933, #03112666),
    linear-gradient(#ffffff0b 1px, transparent 1px) 0 0 / 100px 100px,
    linear-gradient(90deg, #ffffff0b 1px, transparent 1px) 0 0 / 100px 100px,
    linear-gradient(#ffffff06 1px, transparent 1px) 0 0 / 20px 20px,
    linear-gradient(90deg, #ffffff06 1px, transparent 1px) 0 0 / 20px 20px,
    var(--paper);
  scrollbar-color: var(--rule) transparent;
}

* { scrollbar-width: thin; }

h1, h2, h3 { margin: 0; }
h1 { font: 400 2.3rem / 1 var(--font-heading); }

h2, .lettering {
  font: 400 0.72rem / 1.4 var(--font-lettering);
  letter-spacing: 0.12em;
  text-transform: uppercase;
  color: var(--faded);
}

h2 { display: flex; flex-wrap: wrap; justify-content: space-between; align-items: baseline; column-gap: 1rem; color: var(--ink); }
h2 small { font: 0.78rem var(--font-sans); letter-spacing: 0; text-transform: none; color: var(--faded); }

q { font: italic 1.05rem / 1.25 var(--font-heading); }

button {
  border: 1px solid var(--rule);
  background: #0a2447b0;
  box-shadow: none;
  color: var(--ink);
}

button:enabled:hover { border-color: var(--ink); }

dialog { border: 1px solid var(--faded); background: var(--deep); color: var(--ink); }

@media (min-width: 1700px) and (min-height: 950px) {
  :root { font-size: 112.5%; }
}
