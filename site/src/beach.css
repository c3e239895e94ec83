.beach { display: block; width: 100%; user-select: none; -webkit-user-select: none; }

.ground { fill: transparent; }
.leftover .ground { fill: #fff3c4; }
.letter { font: 700 6px var(--font-heading); text-anchor: middle; fill: var(--ink); }
.peg { fill: #7a6a50; }
.cut { stroke: var(--ink); stroke-width: 1; }
.unit { transition: translate 120ms; }
