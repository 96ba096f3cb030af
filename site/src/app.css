header { display: flex; align-items: center; justify-content: space-between; padding: 0.5rem 0; }
nav { display: flex; }
.marquee { display: flex; align-items: center; gap: 0.3rem; margin: 0; color: var(--gold); font: italic 700 clamp(1.1rem, 4vw, 1.6rem) var(--font-heading); white-space: nowrap; }
.marquee img { width: 1.3em; height: 1.3em; }

@media (width < 480px) {
  nav > :not(.icon) { padding-inline: 0.5rem; }
  nav > :not(.icon) :global(svg) { display: none; }
}
