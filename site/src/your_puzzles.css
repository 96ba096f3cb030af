h3 { margin-block: 1.25rem 0; outline: none; font: 700 1.15rem var(--font-heading); }
ul { display: grid; gap: 0.5rem; padding: 0; list-style: none; }
li { display: flex; align-items: center; gap: 0.25rem; min-width: 0; margin: 0; }
a { flex: 1; grid-template-columns: minmax(0, 1fr) auto; min-width: 0; overflow-wrap: anywhere; }
small { grid-column: 1 / -1; color: var(--muted-foreground); }
