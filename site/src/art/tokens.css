.body { stroke: var(--ink); stroke-width: .45; stroke-linejoin: round; }
.shine { fill: none; stroke: #fff; stroke-width: .5; stroke-linecap: round; opacity: .65; }
.meat .body { fill: #e8564a; }
.marrow { fill: #ffe9df; }
.blubber .body { fill: #ffcf4d; }
.bone .body { fill: #fffdf5; }
.good-icon { display: inline-block; width: 1.25em; height: 1.25em; vertical-align: -.27em; flex: none; }

.tastes { display: flex; gap: .3rem; font-size: .85rem; font-weight: 600; }
.tastes span { display: inline-flex; align-items: center; gap: 1px; }

/* app.css has the rules for a narrow column. */
