.goals { display: grid; gap: 0.4rem; margin: 0; padding: 0; list-style: none; }
.goal { display: flex; gap: 0.6rem; margin: 0; padding: 0.55rem 0.7rem; border-radius: var(--radius); background: #ffffff0d; line-height: 1.3; transition: background 0.3s; }
.goal small { display: block; margin-top: 0.15rem; color: var(--muted-foreground); }
.mark { color: var(--muted-foreground); font-size: 1.1rem; line-height: 1; }
.met { background: #52d68a22; }
.met .mark { color: #6ee7a2; }

.score { margin: 0; color: var(--muted-foreground); }
.score strong { color: var(--foreground); font-size: 1.15rem; }
.tip { margin: 0; color: var(--muted-foreground); font-style: italic; }
