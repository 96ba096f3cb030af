.playbill { width: min(52rem, 100vw - 1.5rem); max-width: none; }
.total { margin: 0; color: var(--gold); }
ol { display: grid; grid-template-columns: repeat(auto-fill, minmax(max(8.5rem, 22%), 1fr)); gap: 0.5rem; margin: 0; padding: 0; list-style: none; }
li { display: grid; margin: 0; }

.playbill :global(li a) {
  display: grid;
  align-content: space-between;
  gap: 0.15rem;
  padding: 0.7rem 0.8rem;
  border: 1px solid var(--border);
  border-radius: var(--radius);
  background: #ffffff08;
  color: inherit;
  text-decoration: none;
}

.playbill :global(li a:hover) { border-color: var(--gold); }
small { color: var(--muted-foreground); }

.playbill :global(h3) { margin: 0; font: 700 1.15rem var(--font-heading); }
.deals { display: flex; flex-wrap: wrap; align-items: center; justify-content: space-between; gap: 0.5rem 1rem; margin-block: 1.25rem; }
.levels { display: flex; flex: 0 1 22rem; flex-wrap: wrap; gap: 0.3rem; }
.levels :global(button) { flex: 1; padding-inline: 0.3rem; white-space: nowrap; }
