ol { margin: 0; padding-left: 1.2rem; }
.title-block li { margin: 0; font-size: 0.8rem; }
.tools { display: grid; grid-template-columns: repeat(3, 1fr); gap: 0.4rem; }
.tools [aria-pressed=true] { border-color: var(--gold); color: var(--gold); }

.rules h2 { font: 1.6rem var(--font-heading); letter-spacing: 0; text-transform: none; color: var(--gold); outline: none; }
.rules li { margin-block: 0.5rem; }
