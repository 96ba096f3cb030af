.journeys { display: flex; flex: 1; flex-direction: column; gap: 1rem; padding: 1rem 1.25rem; }
header { display: flex; align-items: baseline; justify-content: space-between; }
h2 { margin: 0; color: var(--dye); font-size: 1.05rem; }
small, dt { color: var(--muted-foreground); font-size: 0.8rem; }

ol { display: flex; flex-wrap: wrap; gap: 0.3rem 0; margin: 0.4rem 0 0; padding: 0; list-style: none; }

.chip {
  margin: 0 -0.15rem 0 0;
  padding: 0.15rem 0.65rem 0.15rem 0.75rem;
  background: color-mix(in srgb, var(--dye) 20%, var(--panel));
  clip-path: polygon(0 0, calc(100% - 6px) 0, 100% 50%, calc(100% - 6px) 100%, 0 100%, 6px 50%);
  font-size: 0.78rem;
  font-weight: 600;
}

.chip.away { background: var(--dye); color: var(--background); }
.chip.now { background: #fff; color: var(--background); }

.shades { display: flex; flex-wrap: wrap; gap: 0.15rem 0.7rem; color: var(--muted-foreground); font-size: 0.78rem; }
.shades p { display: flex; align-items: center; margin: 0; }
.shades .chip { width: 1.1rem; height: 0.8rem; padding: 0; }
.shades .chip:last-of-type { margin-right: 0.3rem; }

.legend { display: grid; gap: 0.3rem; margin-top: auto; color: var(--muted-foreground); font-size: 0.85rem; }
.legend p { display: flex; align-items: center; gap: 0.6rem; margin: 0; }
.legend b { display: grid; place-items: center; width: 1.8rem; height: 1.8rem; border: 2px solid #6f6288; border-radius: 50%; color: var(--foreground); }
.legend .start { border: none; color: var(--gold); font-size: 1.1rem; }

.facts { display: flex; margin: 0; padding-top: 0.75rem; border-top: 1px solid var(--border); }
.facts div { display: block; flex: 1; text-align: center; }
dd { margin: 0; font-size: 1.3rem; font-weight: 700; }

/* Forced colors have no shades, so there the three marks are an outline, a block and a double oval. */
@media (forced-colors: active) {
  .chip { forced-color-adjust: none; margin-right: 0.2rem; padding-inline: 0.5rem; clip-path: none; background: Canvas; color: CanvasText; outline: 1px solid; outline-offset: -1px; }
  .chip.away { background: CanvasText; color: Canvas; outline: none; }
  .chip.now { background: Canvas; color: CanvasText; border-radius: 1rem; outline: 4px double; outline-offset: -3px; }

  /* Gold's and ruby's are alike, so the key needs just one. */
  .shades .chip + .chip { display: none; }
  .shades .chip { width: 1.6rem; margin-right: 0.3rem; }
}
