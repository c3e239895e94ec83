.story h2 { margin: 0 0 .2rem; font: 700 1.7rem/1.1 var(--font-heading); }
.story p { margin: 0; font: 1.02rem/1.35 var(--font-heading); }

.reckoning { container-type: inline-size; padding: .4rem .75rem .75rem; border: 1px solid var(--rule); border-radius: 12px; background: var(--paper); }
.rule { margin: 0; padding-top: .55rem; font-size: .8rem; line-height: 1.35; color: var(--faint-ink); }

h3 { margin: .2rem 0 .4rem; font: 700 1.05rem var(--font-heading); }
.queue { display: grid; grid-template-columns: repeat(auto-fill, minmax(9rem, 1fr)); gap: .4rem; margin: 0; padding: 0; list-style: none; counter-reset: turn; }
.queue li { display: flex; align-items: center; gap: .45rem; margin: 0; line-height: 1.2; }
.queue b { font: 700 1rem/1.2 var(--font-heading); }
.queue b::before { counter-increment: turn; content: counter(turn) ". "; }

.notes { margin: 0; padding: 0; list-style: none; font-size: .87rem; line-height: 1.3; }
.notes li { display: flex; gap: .45rem; margin: .4rem 0 0; padding: .35rem .5rem; border-radius: 8px; }
.notes :global(svg) { flex: none; margin-top: .1em; }
.tie { background: #e3edf0; color: var(--fjord); }
.slight { background: #f9e2db; color: var(--danger-ink); }

/* app.css has the rules for a narrow column. */
