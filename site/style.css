@import "stet/look";

@palette { color: #ffc83d }

:root {
  color-scheme: dark;
  --background: #140d1f;
  --panel: #1f162f;
  --card: #1f162f;
  --popover: #261b3a;
  --foreground: #f8efe2;
  --muted-foreground: #b7aac9;
  --border: #3a2d52;
  --radius: 10px;
  --font-heading: "Iowan Old Style", "Palatino Linotype", Palatino, Georgia, serif;
  --gold: #ffc83d;
  --ruby: #ff5470;
}

/* Each circuit has a dye, which the chart, the stage and the lists all use. */
.dye-gold { --dye: var(--gold); }
.dye-ruby { --dye: var(--ruby); }
.dye-teal { --dye: #3fd0c9; }
.dye-blue { --dye: #5b9bff; }
.dye-violet { --dye: #b58cff; }
.dye-green { --dye: #8fd460; }
.dye-silver { --dye: #c9cfdc; }
.dye-orchid { --dye: #f5a0e4; }

.panel { background: var(--panel); border: 1px solid var(--border); border-radius: 14px; }
