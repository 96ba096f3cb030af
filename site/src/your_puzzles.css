ul { display: grid; gap: 0.5rem; margin: 0.5rem 0 0; padding: 0; list-style: none; }
li { display: flex; align-items: center; gap: 0.25rem; min-width: 0; margin: 0; }
a { flex: 1; grid-template-columns: minmax(0, 1fr) auto; min-width: 0; overflow-wrap: anywhere; }
small { grid-column: 1 / -1; color: var(--muted-foreground); }
.buttons { display: flex; align-items: center; gap: 0.25rem; }
.buttons > :not(.icon) { padding-inline: 0.5rem; }

@media (width < 480px) {
  .buttons { flex-direction: column; }
}
