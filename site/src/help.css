.help { width: min(38rem, 100vw - 1rem); }
ol { margin: .75rem 0; padding-inline-start: 1.3rem; font: 1.05rem/1.4 var(--font-heading); }
li + li { margin-top: .6rem; }
p { margin: 0 0 .5rem; padding-top: .75rem; border-top: 1px solid var(--rule); font-size: .87rem; color: var(--faint-ink); }
