.drawing { display: block; width: 100%; height: 100%; overflow: visible; user-select: none; touch-action: none; }
.ink { stroke-width: 1.8; stroke-opacity: 0.85; }
.old-ink { stroke-width: 1.5; stroke-opacity: 0.1; animation: drying 5s ease-in; }

.rehearsing .real { opacity: 0.35; }

/* Two sets of names would pile up. */
.rehearsing .real :global(:is(.candidate text, .leaders, [data-tubes])) { visibility: hidden; }

@keyframes drying {
  from { stroke-opacity: 0.85; }
}

/* This alone says what counts as a phone, where the lines are heavier and the names are larger.
   tagging.stet reads --is-phone to choose their size. */
@media (max-width: 600px), (max-height: 500px) {
  .drawing { --is-phone: yes; }
  .ink { stroke-width: 2.6; }
  .drawing :global(.ballot) { stroke-width: 5.5; }
  .drawing :global(.halo) { stroke-width: 14; }
}
