.stage { position: relative; display: flex; flex: 1; flex-direction: column-reverse; min-height: min(15rem, 62vw); overflow: hidden; }

/* The scene shrinks to make room for what's above it, so the chart stays put. Only the tent spills
   out of it. */
.scene { flex: 1 1 0px; width: 100%; min-height: 0; overflow: visible; }

.gold { --prize: var(--gold); }
.ruby { --prize: var(--ruby); }
.club { stroke: #140d1f; stroke-width: 0.8; }
.handle { fill: var(--prize, #c9c2d6); }
.body { fill: var(--prize, #f6f1ea); }
.band { fill: var(--dye); stroke: none; }
.gold .band { fill: #d98e04; }
.ruby .band { fill: #b3173d; }
.trail { fill: none; stroke: var(--prize); stroke-width: 6; stroke-linecap: round; stroke-linejoin: round; opacity: 0.13; }

.controls {
  position: absolute;
  bottom: 0.4rem;
  left: 50%;
  translate: -50%;
  display: flex;
  align-items: center;
  padding: 0 0.75rem 0 0.4rem;
  border-radius: 2rem;
  background: #140d1fc0;
}

.controls input { width: min(5rem, 12vw); }

@media (width < 1000px) {
  .stage { min-height: min(23.5rem, 62vw); }
}
