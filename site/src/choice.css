.choice { display: flex; flex: 1; flex-flow: row wrap; align-items: center; gap: .5rem .6rem; min-width: 0; max-width: none; }
p { flex: 1 1 11rem; margin: 0; font-size: .87rem; line-height: 1.25; color: var(--faint-ink); }
button { align-self: center; min-height: 2.5rem; margin: 0; }

.offers { display: grid; flex: 1 0 100%; grid-template-columns: repeat(auto-fit, minmax(4.5rem, 1fr)); gap: .25rem; min-width: 0; margin: 0; padding: 0; border: 0; }
.offer { position: relative; isolation: isolate; container-type: inline-size; display: grid; grid-template-columns: auto; justify-items: center; gap: .1rem; margin: 0; padding: .35rem 0; line-height: 1.2; cursor: pointer; }
.offer b { font: 700 1rem/1.2 var(--font-heading); }

/* Seven cards are too narrow for three pairs in a line, so each number goes under its own good. */
.offers .offer :global(.tastes) { gap: min(.8rem, 11cqi); font-size: min(.85rem, 16cqi); line-height: 1; }
.offers .offer :global(.tastes span) { flex-direction: column; }

.best { font-size: .8rem; font-weight: 400; color: var(--faint-ink); }
.best strong { font-size: 1rem; color: var(--ink); }

/* The mark sits on the card's edge, so that a year with a plan takes no more room. */
.planned { position: absolute; top: -.5rem; padding: 0 .4rem; border-radius: .5rem; background: var(--fjord); color: var(--paper); font-size: .7rem; font-weight: 700; line-height: .9rem; }

/* The radio button is drawn as the whole card. */
input { position: absolute; inset: 0; z-index: -1; width: 100%; height: 100%; margin: 0; appearance: none; border: 1px solid var(--rule); border-radius: 8px; background: var(--parchment); }
.offer:hover input { border-color: var(--ink); }
input:checked { border: 2px solid var(--ink); background: var(--pale-gold); }
input:focus-visible { outline: 2px solid #1668c7; outline-offset: 1px; }

/* app.css has the rules for a narrow column. */
