.saga { width: min(44rem, 100vw - 1rem); }
.byname { margin: 0; padding: .6rem; border-radius: 10px; background: var(--pale-gold); font: 1.1rem var(--font-heading); text-align: center; }
.byname b { font-size: 1.7rem; }

.sum { display: flex; flex-flow: row wrap; align-items: center; gap: .5rem; }
.sum p { flex: 1 1 16rem; margin: 0; font: 1.05rem/1.3 var(--font-heading); }

@media (max-width: 37.5em) {
  .saga { --side: .75rem; padding-inline: var(--side); }
}

/* A finger's Close button is larger, and may hang out no further than the dialog's edge. */
@media (max-width: 37.5em) and (pointer: coarse) {
  .saga > :global(header) { column-gap: .7rem; }
  .saga > :global(header button) { margin-inline-end: calc(-1 * var(--side)); }
}

/* This makes room for the table in record.css, which explains the width. */
@media (max-width: 23.75em) {
  .saga { --side: .5rem; }
}
