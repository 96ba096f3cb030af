.setter { display: flex; flex-direction: column; align-items: stretch; gap: 0.6rem; max-width: 32rem; }
.setter > button { align-self: start; }

.choice { display: grid; gap: 0.35rem; padding: 0.55rem 0.6rem; border-radius: var(--radius); background: #ffffff0d; }
.choice small { color: var(--muted-foreground); line-height: 1.3; }

.fields { display: flex; gap: 0.35rem; min-width: 0; }
.fields:empty { display: none; }
.fields > select, .title { flex: 1 1 auto; min-width: 0; }
.fields label { margin: 0; }

/* There's always room for a verdict, and Cancel keeps to its corner, so neither moves in a search. */
.verdict { display: flex; align-items: center; gap: 0.5rem; min-height: 2lh; margin: 0; }
.verdict strong { color: var(--gold); font-size: 1.15rem; }
.actions { display: flex; flex-wrap: wrap; gap: 0.25rem; }
.cancel { margin-inline-start: auto; }
