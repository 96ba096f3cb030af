.theater { display: grid; flex: 1; grid-template-columns: 21rem minmax(0, 1fr); gap: 0.75rem; }
.side, .show { display: flex; flex-direction: column; gap: 0.75rem; }
.brief { display: flex; flex-direction: column; gap: 0.9rem; padding: 1.1rem 1.25rem; }

/* The show keeps to the window, so the chart stays put however long the journeys beside it grow. */
.show { position: sticky; top: 0.5rem; align-self: start; min-height: calc(min(100dvh, 75rem) - 4.25rem); }

@media (width < 1000px) {
  .theater { display: flex; flex: none; flex-direction: column; gap: 0.5rem; }
  .side, .show { display: contents; }
  .brief { gap: 0.45rem; padding: 0.7rem 0.9rem; font-size: 0.86rem; }
  .theater :global(h1) { font-size: 1.4rem; }
  .theater :global(.journeys) { order: 1; }
}
