.person { transition: translate 320ms cubic-bezier(.3, 1.2, .6, 1); }
text { font-family: var(--font-heading); font-weight: 700; text-anchor: middle; fill: var(--ink); }
.name { font-size: 5.4px; stroke: var(--paper); stroke-width: 1.5; stroke-linejoin: round; paint-order: stroke; }
.shield { fill: color-mix(in srgb, var(--coat) 22%, white); stroke: var(--ink); stroke-width: .7; }
.blazon { font-size: 6.2px; }

.cloud { fill: #4a4f5c; stroke: var(--paper); stroke-width: .5; }
.bolt { fill: var(--gold); stroke: var(--ink); stroke-width: .3; }
.picking { animation: hop 300ms 4 alternate ease-out; }

@keyframes hop { to { transform: translateY(-2.5px); } }

/* The picture shrinks with the window, whatever the font, so this is in px. On a phone the names would be too small to read. */
@media (max-width: 600px) {
  .name { font-size: 6.8px; }
}
