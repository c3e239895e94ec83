.page { min-height: 100dvh; background: var(--parchment); color: var(--ink); outline: none; }

.masthead { display: flex; align-items: center; gap: 1.5rem; padding: .6rem 1.25rem; background: var(--fjord); color: var(--parchment); }
h1 { margin: 0; font-size: 1.45rem; white-space: nowrap; }

.table { display: grid; grid-template-columns: minmax(0, 1fr) 26rem; gap: 1.25rem; max-width: 96rem; margin: auto; padding: 1.25rem; align-items: start; }
.board { border: 2px solid var(--ink); border-radius: 12px; overflow: hidden; background: var(--paper); }
