.chart { display: block; width: 100%; user-select: none; touch-action: manipulation; }
text { fill: var(--muted-foreground); font-size: 14px; text-anchor: middle; dominant-baseline: central; }

.beat rect { fill: #fff; }
.beat-right rect { opacity: 0.055; }
.beat-left rect { opacity: 0.02; }
.beat tspan { fill: var(--foreground); font-weight: 700; }

.margins { pointer-events: none; }
.margins stop { stop-color: var(--panel); }
.margins .name { fill: var(--foreground); font: 700 18px var(--font-heading); }

.line path { fill: none; stroke-linecap: round; }
.line .casing { stroke: var(--panel); stroke-width: 9; }
.line .ink { stroke: var(--dye); stroke-width: 2.2; }
.line.dye-ruby .ink { stroke-width: 3.4; }
.line.dye-gold .ink { stroke-width: 4.2; }

.throw .disc { fill: var(--panel); stroke: var(--dye); stroke-width: 3; }
.throw text { fill: var(--foreground); font-size: 17px; font-weight: 700; }
