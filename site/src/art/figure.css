.coat, .skin, .hair, .linen, .iron, .knife { stroke: var(--ink); stroke-width: .55; stroke-linejoin: round; }
.coat { fill: var(--coat); }
.skin, .lips { fill: #f6d2b1; }
.hair { fill: var(--hair); }
.linen { fill: #faf5e8; }
.iron { fill: #aab3ba; }
.knife { fill: #e6edf1; stroke-width: .75; }
.boots { fill: #47362a; }
.belt { stroke: #47362a; stroke-width: 1.2; }
.shadow { fill: #0002; }
.eyes, .line { fill: none; stroke: var(--ink); stroke-width: .55; stroke-linecap: round; }
.eyes { stroke-width: 1.2; }

.portrait {
  flex: none;
  width: 2.25rem;
  height: 2.25rem;
  border-radius: 50%;
  background: color-mix(in srgb, var(--coat) 35%, white);
}
