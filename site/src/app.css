.page { min-height: 100dvh; background: var(--parchment); color: var(--ink); outline: none; }

/* On a wide screen the board is on the left, as large as the window's height allows. It stays in sight while what's beside it scrolls.
   With large text, the two columns are each as narrow as a phone where 980px < width < 60em, so their parts take a phone's styles there. */
.stranding {
  display: grid;
  grid-template: auto auto 1fr / minmax(0, max(36rem, (100dvh - 14rem) * 1.56)) min(27rem, 45vw);
  justify-content: center;
  align-items: start;
  gap: .8rem 1.25rem;
  padding: 1.1rem 1.25rem;
}

.board { position: sticky; top: .5rem; grid-area: 1 / 1 / span 3; border: 2px solid var(--ink); border-radius: 12px; overflow: hidden; background: var(--paper); }

@media (max-width: 980px) {
  .stranding { grid-template: none / minmax(0, 46rem); padding: .8rem min(.5rem, 8px); }
  .board { position: static; grid-area: auto; }
}
