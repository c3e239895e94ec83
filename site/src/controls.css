.controls { display: flex; flex-wrap: wrap; align-items: center; gap: .4rem .6rem; min-height: 3.6rem; padding: .5rem .75rem; border-top: 1px solid var(--rule); }
.choosing { border-top: 2px solid var(--ink); }
.tools { display: flex; }
p { flex: 1 1 11rem; margin: 0; font-size: .87rem; line-height: 1.25; color: var(--faint-ink); }
.speech, .verdict { font: 1.05rem/1.2 var(--font-heading); color: var(--ink); }
.speech { display: flex; align-items: center; gap: .6rem; }
button:not(.icon) { min-height: 2.5rem; }

/* app.css has the rules for a narrow column. */
