.count h2 { font: 1.6rem var(--font-heading); letter-spacing: 0; text-transform: none; color: var(--gold); outline: none; }
.verdict { margin-top: 0.3rem; font-size: 1rem; color: var(--ink); }
ul { display: grid; grid-template-columns: repeat(auto-fit, minmax(11rem, 1fr)); gap: 0.2rem 1rem; padding: 0; list-style: none; }
li { margin: 0; }

/* The board needs all of a phone's width. */
@media (max-width: 600px) {
  .count { padding-inline: 0.6rem; }
}
