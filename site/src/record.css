.whale { display: flex; align-items: center; gap: .6rem; font: 700 1rem var(--font-heading); }
.keepsake { flex: none; width: 6.5rem; height: 2.3rem; }

@media (max-width: 37.5em) {
  .keepsake { display: none; }
  .whale { font-size: .9rem; }
}

/* The smallest phones, up to 380px at the usual font, have hardly room for the six columns. */
@media (max-width: 23.75em) {
  .whales :global(:is(th, td)) { padding-inline: .12rem; font-size: .75rem; }
  .whale { font-size: .8rem; }
}
