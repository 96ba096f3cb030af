.theater { display: grid; flex: 1; grid-template-columns: 21rem minmax(0, 1fr); gap: 0.75rem; }
.side, .show { display: flex; flex-direction: column; gap: 0.75rem; }
.brief { display: flex; flex-direction: column; gap: 0.9rem; padding: 1.1rem 1.25rem; }

@media (width < 1000px) {
  .theater { display: flex; flex: none; flex-direction: column; gap: 0.5rem; }
  .side, .show { display: contents; }
  .brief { gap: 0.6rem; padding: 0.8rem 1rem; }
  .theater :global(.journeys) { order: 1; }
}
