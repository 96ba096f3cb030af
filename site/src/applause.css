.applause {
  position: relative;
  display: flex;
  align-items: center;
  align-self: center;
  gap: 0.75rem;
  margin-top: 0.4rem;
  padding: 0.3rem 0.4rem 0.3rem 0.8rem;
  border: 1px solid #ffc83d80;
  border-radius: 14px;
  background: #140d1fe6;
  font-size: 1.3rem;
  line-height: 1.15;
  white-space: nowrap;
}

strong { font-family: var(--font-heading); }
small { color: var(--muted-foreground); font-size: 0.8rem; }

.stars { display: inline-flex; gap: 0.1em; color: #6f6288; }
.earned { color: var(--gold); }
.earned :global(svg) { fill: currentColor; }

.confetti { position: absolute; inset: 0; pointer-events: none; }
.confetti i { position: absolute; top: -1rem; width: 7px; height: 11px; background: var(--gold); }
.confetti i:nth-child(3n) { background: var(--ruby); }
.confetti i:nth-child(4n) { background: #3fd0c9; }

@keyframes fall { to { top: 105%; transform: translateX(2rem) rotate3d(1, 2, 1, 900deg); } }
@keyframes pop { from { scale: 0.6; opacity: 0; } }

@media (prefers-reduced-motion: no-preference) {
  .applause { animation: pop 0.35s cubic-bezier(0.3, 1.5, 0.6, 1); }
  .confetti i { animation: fall 2.2s ease-in; }
}

@media (width < 700px) {
  .applause { gap: 0.6rem; font-size: 1rem; }
  small { display: none; }
}
