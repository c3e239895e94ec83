.gap, .cord, .reach { fill: none; transition: d var(--slide); }
.gap { stroke: var(--paper); stroke-width: 1.9; }
.cord { stroke: var(--ink); stroke-width: .8; stroke-dasharray: 2.4 .9; }
.reach { stroke: transparent; stroke-width: 12; cursor: ew-resize; }

.handle { cursor: ew-resize; outline: none; transition: translate var(--slide); }
.wood { fill: var(--fjord); stroke: var(--paper); stroke-width: .7; }
.arrows { fill: none; stroke: var(--paper); stroke-width: .7; stroke-linecap: round; stroke-linejoin: round; }
.halo { fill: transparent; }
.handle:hover .wood, .held .wood { fill: #2f6f8a; }
.handle:focus-visible .halo { stroke: #1668c7; stroke-width: 1.1; fill: #fff8; }

.beckoning .halo { fill: #fff; animation: beckon 1.8s ease-out infinite; }

@keyframes beckon {
  from { transform: scale(.4); }
  to { transform: scale(1.5); opacity: 0; }
}

/* The picture shrinks with the window, whatever the font, so this is in px. On a phone the stakes would look too small for a finger. */
@media (max-width: 600px) {
  .handle-top, .handle-bottom { scale: 1.35; }
}
