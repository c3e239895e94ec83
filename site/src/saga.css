.saga { width: min(44rem, 100vw - 1rem); }
.byname { margin: 0; padding: .6rem; border-radius: 10px; background: var(--pale-gold); font: 1.1rem var(--font-heading); text-align: center; }
.byname b { font-size: 1.7rem; }

.record { margin: .5rem 0 .8rem; }
.record :global(table) { table-layout: auto; }
.record :global(:is(th, td)) { padding: .25rem .5rem; }
.whale { display: flex; align-items: center; gap: .6rem; font: 700 1rem var(--font-heading); }
.keepsake { flex: none; width: 6.5rem; height: 2.3rem; }

.sum, form { display: flex; flex-flow: row wrap; align-items: center; gap: .5rem; }
.sum p, form p { flex: 1 1 16rem; margin: 0; }
.sum p { font: 1.05rem/1.3 var(--font-heading); }
form { max-width: none; padding-top: .8rem; border-top: 1px solid var(--rule); }
form p { font-size: .85rem; color: var(--faint-ink); }
input { width: 5rem; }
form :is(input, button) { align-self: center; height: 2.25rem; margin: 0; }

.past { margin: 0; padding-top: .8rem; border-top: 1px solid var(--rule); }
h3 { margin: 0; font: 700 1.15rem var(--font-heading); }
.years { max-height: 14rem; margin-bottom: 0; }
.years :global(th) { background: var(--paper); }

@media (max-width: 37.5em) {
  .keepsake { display: none; }
  .record :global(:is(th, td)) { min-width: 0; padding: .4rem .2rem; font-size: .8rem; white-space: normal; }
  .years :global(:is(th, td):last-child) { padding-inline-start: .8rem; }
  .whale { font-size: .9rem; }
  .saga { --side: .75rem; padding-inline: var(--side); }
}

/* A finger's Close button is larger, and may hang out no further than the dialog's edge. */
@media (max-width: 37.5em) and (pointer: coarse) {
  .saga > :global(header) { column-gap: .7rem; }
  .saga > :global(header button) { margin-inline-end: calc(-1 * var(--side)); }
}

/* The smallest phones, up to 380px at the usual font, have hardly room for the six columns of whales. */
@media (max-width: 23.75em) {
  .saga { --side: .5rem; }
  .whales :global(:is(th, td)) { padding-inline: .12rem; font-size: .75rem; }
  .whale { font-size: .8rem; }
}
