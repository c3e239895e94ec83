.skin-beluga { --skin: #dfe6e8; }
.skin-narwhal { --skin: #8a9ba6; }
.skin-orca { --skin: #2c3540; --face: #e9eef0; }
.skin-right { --skin: #434b57; --face: #e9eef0; }
.skin-humpback { --skin: #3f5668; --face: #e9eef0; }
.skin-sperm { --skin: #5f5b62; --face: #e9eef0; }
.skin-blue { --skin: #5783a6; }

.skin, .fin, .tusk { stroke: var(--ink); stroke-width: .9; stroke-linejoin: round; }
.skin { fill: var(--skin); }
.fin { fill: color-mix(in srgb, var(--skin) 86%, black); }
.tusk { fill: #a9b4b1; }
.face { fill: none; stroke: var(--face, var(--ink)); stroke-width: 1; stroke-linecap: round; }

.region { fill: none; stroke-width: 9; stroke-linecap: round; }
.region-meat { stroke: #8f2f33; }
.region-blubber { stroke: #c58a2e; }
.region-bone { stroke: #a9b4b1; }
