.notice { display: flex; align-items: center; gap: .6rem; max-width: 46rem; margin: .8rem auto 0; padding: .4rem .75rem; }
p { flex: 1; margin: 0; color: var(--ink); }

/* That's the notice's 46rem and a margin at each side. */
@media (max-width: 47rem) {
  .notice { margin-inline: .5rem; }
}
