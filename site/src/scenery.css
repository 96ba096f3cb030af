.billing { fill: #ffe9b8; font: 700 17px var(--font-heading); text-anchor: middle; }
.wire { fill: none; stroke: #ffffff30; }
.bulb { fill: #ffe9b8; stroke: #ffd98022; stroke-width: 9; }
