.setter { display: flex; flex-direction: column; align-items: stretch; gap: 0.6rem; max-width: 32rem; }

/* There's always room for a verdict, and Cancel keeps to its corner, so neither moves in a search. */
.verdict { display: flex; align-items: center; gap: 0.5rem; min-height: 2lh; margin: 0; }
.verdict strong { color: var(--gold); font-size: 1.15rem; }
.actions { display: flex; flex-wrap: wrap; gap: 0.25rem; }
.cancel { margin-inline-start: auto; }
