@import "stet/look";

@palette { color: #ffc83d }

/* The tent is always dark. The light halves are for paper, where the look turns light. */
:root {
  color-scheme: dark;
  --background: light-dark(#fff, #140d1f);
  --panel: var(--card);
  --card: light-dark(#fff, #1f162f);
  --popover: light-dark(#fff, #261b3a);
  --foreground: light-dark(#111, #f8efe2);
  --muted-foreground: light-dark(#111, #b7aac9);
  --border: #3a2d52;
  --radius: 10px;
  --font-size: 0.94rem;
  --font-heading: "Iowan Old Style", "Palatino Linotype", Palatino, Georgia, serif;
  --gold: #ffc83d;
  --ruby: #ff5470;
}

/* Each circuit has a dye, which the chart, the stage and the lists all use. */
.dye-gold { --dye: var(--gold); }
.dye-ruby { --dye: var(--ruby); }
.dye-teal { --dye: #3fd0c9; }
.dye-blue { --dye: #5b9bff; }
.dye-violet { --dye: #b58cff; }
.dye-green { --dye: #8fd460; }
.dye-silver { --dye: #c9cfdc; }
.dye-orchid { --dye: #f5a0e4; }

.panel { background: var(--panel); border: 1px solid var(--border); border-radius: 14px; }

.app {
  display: flex;
  flex-direction: column;
  /* The chart grows with the width, so a short window limits that to keep the stage in view. */
  max-width: clamp(66rem, 175dvh, 104rem);
  min-height: min(100dvh, 75rem);
  margin: auto;
  padding: 0 clamp(0.4rem, 1.2vw, 1rem) 0.9rem;
}

.brief h1 { margin: 0.1rem 0 0.2rem; font-size: 1.75rem; line-height: 1.15; }
.brief .eyebrow { color: var(--gold); font-size: 0.72rem; font-weight: 700; letter-spacing: 0.12em; text-transform: uppercase; }

.dialog-title { display: flex; align-items: center; gap: 0.75rem; }
.dialog-title h2 { flex: 1; margin: 0; font: 700 1.5rem var(--font-heading); }

/* A question may quote a puzzle's title, which needn't have a space in it. */
dialog.confirm { overflow-wrap: anywhere; }
