.gauge { display: flex; flex-wrap: wrap; align-items: center; gap: .25rem 1.25rem; padding: .6rem 1rem .5rem; border-top: 2px solid var(--ink); }

.score { display: flex; align-items: center; gap: .6rem; min-width: min(13.5rem, 100%); }
output { min-width: 4.4rem; font: 700 2.9rem/1 var(--font-heading); font-variant-numeric: lining-nums tabular-nums; text-align: end; }
.score b { font: 700 1.05rem var(--font-heading); }
.haul { display: flex; flex-wrap: wrap; gap: 0 .4rem; font-size: .9rem; font-variant-numeric: tabular-nums; }

.marks { container-type: inline-size; display: flex; flex: 1 1 19rem; flex-wrap: wrap; gap: 0 .25rem; margin: 0; padding: 0; list-style: none; }
.marks li { display: grid; flex: 1; grid-template-columns: 1fr auto; align-items: center; gap: 0 .25rem; margin: 0; }
.marks .star { font-size: 1.75rem; }
.track { height: .7rem; border-radius: 1rem; background: var(--rule); overflow: hidden; }
.fill { height: 100%; background: var(--gold); transition: width 150ms; }
.label { grid-column: span 2; font-size: .8rem; color: var(--faint-ink); text-align: end; white-space: nowrap; }
.reached .label { color: var(--ink); }

/* With no room for three labels in a line, each mark has a line of its own.
   They just fit a phone of 320px at the usual font, which leaves 268px here, or 16.75rem. */
@container (width < 16.7rem) {
  .marks li { flex-basis: 100%; grid-template-columns: minmax(7rem, max-content) 1fr auto; }
  .marks .star { font-size: 1.25rem; }
  .label { grid-area: 1 / 1; text-align: start; }
}

.stars { display: inline-flex; }
.star { display: inline-block; width: 1em; height: 1em; fill: transparent; stroke: #a39678; stroke-width: 1.6; stroke-linejoin: round; }
.star.lit { fill: var(--gold); stroke: var(--ink); animation: pop 400ms; }

@keyframes pop { 40% { transform: scale(1.45) rotate(14deg); } }
