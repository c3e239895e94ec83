.past { margin: 0; padding-top: .8rem; border-top: 1px solid var(--rule); }
h3 { margin: 0; font: 700 1.15rem var(--font-heading); }
.years { max-height: 14rem; margin-bottom: 0; }
.years :global(th) { background: var(--paper); }

@media (max-width: 37.5em) {
  .years :global(:is(th, td):last-child) { padding-inline-start: .8rem; }
}
