.person { transition: translate 320ms cubic-bezier(.3, 1.2, .6, 1); }
text { font-family: var(--font-heading); font-weight: 700; text-anchor: middle; fill: var(--ink); }
.name { font-size: 5.4px; stroke: var(--paper); stroke-width: 1.5; stroke-linejoin: round; paint-order: stroke; }
.shield { fill: color-mix(in srgb, var(--coat) 22%, white); stroke: var(--ink); stroke-width: .7; }
.blazon { font-size: 6.2px; }

@media (max-width: 600px) {
  .name { font-size: 6.8px; }
}
