.ada { --fur: #ee8438; --shirt: #1f8f8c; --sleeve: #197a78; }
.bo { --fur: #9b9bb0; --shirt: #ece6dc; --sleeve: #cfc8bf; }

.fur { fill: var(--fur); }
.cream { fill: #fff3e0; }
.coal { fill: #241a30; }
.shirt { fill: var(--shirt); }
.shadow { fill: #0005; }

.arm, .legs, .shoes, .braid, .smile, .tail { fill: none; stroke-linecap: round; }
.arm { stroke: var(--sleeve); stroke-width: 12; }
.legs { stroke: #2b2450; stroke-width: 15; }
.shoes { stroke: #120c1c; stroke-width: 10; }
.braid { stroke: #ffe2a0; stroke-width: 3; }
.smile { stroke: #241a30; stroke-width: 1.6; }
.tail { stroke: var(--fur); stroke-width: 23; }
.tail-rings { fill: none; stroke: #342a44; stroke-width: 23; stroke-dasharray: 9 9; }
.stripes { fill: none; stroke: #342a44; stroke-width: 7; }

.glove circle { fill: #fff; stroke: #241a30; }
.glove text { fill: #241a30; font-size: 11px; font-weight: 700; text-anchor: middle; dominant-baseline: central; }
