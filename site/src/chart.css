.chart { display: block; width: 100%; user-select: none; touch-action: manipulation; }
text { fill: var(--muted-foreground); font-size: 14px; text-anchor: middle; dominant-baseline: central; }

.beat rect { fill: #fff; }
.beat-right rect { opacity: 0.055; }
.beat-left rect { opacity: 0.02; }
.beat tspan { fill: var(--foreground); font-weight: 700; }

.margins { pointer-events: none; }
.margins stop { stop-color: var(--panel); }
.margins .name { fill: var(--foreground); stroke: var(--panel); stroke-width: 7; stroke-linejoin: round; paint-order: stroke; font: 700 18px var(--font-heading); }

.line path { fill: none; stroke-linecap: round; transition: d 0.45s, stroke 0.45s, opacity 0.2s; }
.line .casing { stroke: var(--panel); stroke-width: 9; }
.line .ink { stroke: var(--dye); stroke-width: 2.2; }
.line.dye-ruby .ink { stroke-width: 3.4; }
.line.dye-gold .ink { stroke-width: 4.2; }

.choosing .line:not(.lit) .ink { opacity: 0.35; }
.choosing .line:not(.lit) .casing { opacity: 0; }
.line.lit .ink { stroke-width: 5.5; }
.preview { fill: none; stroke: #fff; stroke-width: 3; stroke-dasharray: 1 7; stroke-linecap: round; }

.start-mark { fill: var(--dye); stroke: var(--panel); stroke-width: 2; pointer-events: none; }

.playhead line { stroke: #fff4; }
.playhead circle { fill: var(--foreground); stroke: var(--panel); stroke-width: 1.5; }
.playhead .gold { fill: var(--gold); stroke: #fff; }
.playhead .ruby { fill: var(--ruby); stroke: #fff; }

.repeats { cursor: pointer; transition: opacity 0.2s; }
.repeats text { fill: var(--foreground); font-size: 17px; font-weight: 700; }
.disc { fill: var(--panel); stroke: var(--dye); stroke-width: 3; transition: stroke 0.45s; }
.repeats:is(.dye-gold, .dye-ruby) .disc { fill: color-mix(in srgb, var(--dye) 25%, var(--panel)); }
.repeats.picked .disc { fill: var(--dye); }
.picked text { fill: var(--background); }
.refused { cursor: not-allowed; }
.refused .disc { stroke-opacity: 0.3; }
.refused text { opacity: 0.35; }

/* A ring that's hidden still takes clicks, which makes the throw easier to hit. The tests can see
   visibility but not color, so that's what turns a ring on. */
.ring { visibility: hidden; pointer-events: all; fill: none; stroke: #fff; stroke-width: 1.5; }
.offered .ring { visibility: visible; }
.hinted:not(.picked, .refused) .ring { visibility: visible; stroke: #6ee7a2; stroke-width: 5; }

/* A ring means "pick this", so the focus has neither the shape nor the color of one. */
.throw { outline: none; }
.corners { visibility: hidden; fill: none; stroke: #6cb8ff; stroke-width: 3.5; }
.throw:focus-visible .corners { visibility: visible; }

/* Forced colors change what's behind the chart and not what's drawn on it, so it takes the theme's
   colors itself, and dims less. */
@media (forced-colors: active) {
  .chart { --panel: Canvas; --background: Canvas; --foreground: CanvasText; --muted-foreground: CanvasText; }
  .beat rect { fill: CanvasText; }
  .ring, .preview, .playhead :is(line, .gold, .ruby) { stroke: CanvasText; }
  .ring { stroke-width: 2; }
  .choosing .line:not(.lit) .ink { opacity: 0.85; }
  .refused .disc { stroke-opacity: 0.85; }
  .refused text { opacity: 0.7; }
}

/* The tent's dyes are too pale for a light theme, so these are deeper shades of them. */
@media (forced-colors: active) and (prefers-color-scheme: light) {
  .chart { --gold: #9c6500; --ruby: #cc1340; }
  .dye-teal { --dye: #007672; }
  .dye-blue { --dye: #1a5ad6; }
  .dye-violet { --dye: #7637d6; }
  .dye-green { --dye: #33770c; }
  .dye-silver { --dye: #555d6e; }
  .dye-orchid { --dye: #b3269a; }
  .hinted:not(.picked, .refused) .ring { stroke: #00803c; }
  .corners { stroke: #005fcc; }
}

@media (prefers-reduced-motion: reduce) {
  .line path { transition: none; }
}
