.ledger { font-variant-numeric: tabular-nums; }
.ledger :global(:is(th, td)) { padding: .3rem var(--cell-side, .1rem); text-align: center; }
.ledger :global(:is(th, td):first-child) { text-align: start; }
th { font-size: .75rem; line-height: 1.2; color: var(--faint-ink); vertical-align: bottom; white-space: normal; }
th:first-child { width: 9rem; }
th:last-child { width: 2.4rem; }

.contents { display: inline-grid; justify-items: end; gap: 1px; color: var(--ink); font-size: .8rem; font-weight: 400; }
.contents b { justify-self: center; font: 700 1.15rem var(--font-heading); }
.contents span { display: inline-flex; align-items: center; gap: 1px; }

.who { display: flex; align-items: center; gap: .45rem; line-height: 1.2; }
.who b { font: 700 1rem/1.2 var(--font-heading); }

.worth { display: inline-block; min-width: 2.2rem; padding: .25rem 0; border-radius: 1rem; font-size: .95rem; }
s.worth { color: #8a7e6d; }
mark.worth { background: var(--coat); color: #fff; font-weight: 700; }
mark.who-you { color: var(--ink); }
.fair { font-size: .8rem; color: var(--faint-ink); }
.missed { color: var(--danger-ink); font-weight: 700; }

/* Large text needs more than an even part of the width, so the table scrolls if it has to. style.css explains the width. */
@container (width < 17.8rem) {
  .ledger :global(table) { table-layout: auto; }
  .ledger :global(:is(th, td)) { min-width: 0; padding-inline: .1rem; }
}

/* app.css has the rules for a narrow column. */
