/* Cuts only move sideways, so a finger can still scroll the page from the picture. */
.beach { display: block; width: 100%; touch-action: pan-y pinch-zoom; user-select: none; -webkit-user-select: none; }

.ground { fill: color-mix(in srgb, var(--coat) 30%, transparent); }
.who-you .ground { fill: var(--pale-gold); }
.letter { font: 700 6px var(--font-heading); text-anchor: middle; fill: var(--ink); stroke: var(--paper); stroke-width: 1.3; stroke-linejoin: round; paint-order: stroke; }
.peg { fill: #7a6a50; }
.ground, clipPath path { transition: d var(--slide), fill 200ms; }
.unit { pointer-events: none; transition: translate var(--slide); }
.unit.taken { opacity: 0; transition: translate 600ms ease-in, opacity 600ms cubic-bezier(1, 0, 1, 0); }
.ring { fill: var(--ink); stroke: var(--pale-gold); stroke-width: .8; pointer-events: none; transition: cx var(--slide); }
.flesh { transition: opacity 200ms; }
.taken .flesh { opacity: .13; transition: opacity 1s 300ms; }

.hint { fill: none; stroke: #1683ff; stroke-width: 1.6; stroke-linejoin: round; filter: drop-shadow(0 0 .8px #fff); pointer-events: none; }
