.add { align-self: start; }

.choice { display: grid; gap: 0.35rem; padding: 0.55rem 0.6rem; border-radius: var(--radius); background: #ffffff0d; }
.choice small { color: var(--muted-foreground); line-height: 1.3; }

.fields { display: flex; gap: 0.35rem; min-width: 0; }
.fields:empty { display: none; }
.fields > select, .title { flex: 1 1 auto; min-width: 0; }
.fields label { margin: 0; }
