.help { width: min(38rem, 100vw - 1.5rem); max-width: none; }
strong { color: var(--gold); }
