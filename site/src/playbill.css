.playbill { width: min(52rem, 100vw - 1.5rem); max-width: none; }
.total { margin: 0; color: var(--gold); }
ol { display: grid; grid-template-columns: repeat(auto-fill, minmax(max(8.5rem, 22%), 1fr)); gap: 0.5rem; margin: 0; padding: 0; list-style: none; }
li { display: grid; margin: 0; }

.playbill :global(li a) {
  display: grid;
  align-content: space-between;
  gap: 0.15rem;
  padding: 0.7rem 0.8rem;
  border: 1px solid var(--border);
  border-radius: var(--radius);
  background: #ffffff08;
  color: inherit;
  text-decoration: none;
}

.playbill :global(li a:hover) { border-color: var(--gold); }
small { color: var(--muted-foreground); }
