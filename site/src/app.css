.page { min-height: 100dvh; background: var(--parchment); color: var(--ink); outline: none; }

/* On a wide screen the board is on the left, and stays in sight while what's beside it scrolls. It's as large as the window's height allows:
   14rem is left for what's above and below the beach, whose picture is 1.56 times as wide as it's high. A low window doesn't take it under 36rem.
   The other column is 27rem, which holds a ledger of five portions, but gives way at 45vw so that large text leaves room for the beach. */
.stranding {
  display: grid;
  grid-template: auto auto 1fr / minmax(0, max(36rem, (100dvh - 14rem) * 1.56)) min(27rem, 45vw);
  justify-content: center;
  align-items: start;
  gap: .8rem 1.25rem;
  padding: 1.1rem 1.25rem;
}

.board { position: sticky; top: .5rem; grid-area: 1 / 1 / span 3; border: 2px solid var(--ink); border-radius: 12px; overflow: hidden; background: var(--paper); }

/* Two columns would leave the beach too small here. This is in px since the beach doesn't grow with the font. */
@media (max-width: 980px) {
  .stranding { grid-template: none / minmax(0, 46rem); padding: .8rem min(.5rem, 8px); }
  .board { position: static; grid-area: auto; }
}

/* A column is narrow on a phone, and also where there are two and large text has made them give way, since 45vw of 60em is 27rem.
   CSS can't give a query a name, so the rules of all the parts are here. */
@media (max-width: 37.5em), (980px < width < 60em) {
  .stranding :global(.story h2) { font-size: 1.35rem; }
  .stranding :global(.story p) { font-size: .95rem; }
  .stranding :global(:is(.reckoning, .ahead)) { padding-inline: .5rem; }
  .stranding :global(.needs-left) { grid-template-columns: repeat(auto-fill, minmax(5.6rem, 1fr)); }
  .stranding :global(.tastes) { font-size: .75rem; }

  .stranding :global(.choice button) { flex: 1 1 100%; }
  .stranding :global(.controls > button) { flex: 1 1 auto; }
  .stranding :global(.controls > .skip) { flex: none; align-self: start; }
  .stranding :global(.verdict) { flex-basis: 100%; min-height: 2.5rem; }

  .stranding :global(.ledger) { --cell-side: 0; }
  .stranding :global(.ledger th:first-child) { width: 6rem; }
  .stranding :global(.ledger th:last-child) { width: 2.2rem; }
  .stranding :global(.ledger .portrait) { display: none; }
  .stranding :global(.ledger .worth) { width: 2rem; min-width: 0; max-width: 100%; font-size: .87rem; }
  .stranding :global(.ledger .contents) { font-size: .75rem; }
}
