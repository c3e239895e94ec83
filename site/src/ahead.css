.ahead { container-type: inline-size; padding: .4rem .75rem .6rem; border: 1px solid var(--rule); border-radius: 12px; background: var(--paper); }
h3 { margin: .2rem 0; font: 700 1.05rem var(--font-heading); }
b { font: 700 1rem/1.2 var(--font-heading); }

.coming :global(:is(th, td)) { padding: .25rem 0; font-size: .85rem; line-height: 1.25; white-space: normal; }
.coming :global(th) { font-size: .75rem; color: var(--faint-ink); }
.coming :global(th:first-child) { width: 8rem; }
.amounts { display: flex; gap: .3rem; font-variant-numeric: tabular-nums; }
.amounts span { display: inline-flex; align-items: center; gap: 1px; }
.intended { color: var(--fjord); }
.next { font-weight: 700; }
.newcomer { display: flex; flex-wrap: wrap; align-items: center; gap: 0 .4rem; }

.coming + h3 { margin-top: .6rem; }
.needs-left { display: grid; grid-template-columns: repeat(auto-fill, minmax(6.5rem, 1fr)); gap: .35rem; margin: 0; padding: 0; list-style: none; }
.needs-left li { margin: 0; line-height: 1.2; }

/* With large text, a first column of 8rem would leave too little for the names. style.css explains the width. */
@container (width < 17.8rem) {
  .coming :global(th:first-child) { width: 45%; }
  .amounts { flex-wrap: wrap; row-gap: 0; }
}

/* app.css has the rules for a narrow column. */
