.plan { margin: 0 0 .8rem; padding: .6rem .75rem; border: 0; border-radius: 10px; background: var(--parchment); outline: none; }
p { margin: 0; font: 700 1.05rem/1.3 var(--font-heading); }
.caveat { margin-top: .2rem; font: .87rem/1.25 var(--font-sans); color: var(--faint-ink); }
progress { display: block; width: 100%; margin-top: .4rem; }
button { margin-top: .5rem; }

.plans { margin-top: .3rem; }
.plans :global(:is(th, td)) { min-width: 0; padding: .25rem .2rem; white-space: normal; }

@media (max-width: 37.5em) {
  .plan { padding-inline: .4rem; }
  button { width: 100%; }
  .plans :global(:is(th, td)) { font-size: .8rem; }
}

/* Large text on a phone needs more than an even part of the width. */
@media (width < 20em) {
  .plans :global(table) { table-layout: auto; }
}
