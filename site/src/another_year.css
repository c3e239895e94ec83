form { display: flex; flex-flow: row wrap; align-items: center; gap: .5rem; max-width: none; padding-top: .8rem; border-top: 1px solid var(--rule); }
p { flex: 1 1 16rem; margin: 0; font-size: .85rem; color: var(--faint-ink); }
input { width: 5rem; }
input, button { align-self: center; height: 2.25rem; margin: 0; }
