.weather-beluga { --sky: #cfe3ea; --fells: #93a9b8; --grass: #a9b58a; }
.weather-narwhal { --sky: #bfe0ee; --fells: #86a3b5; --grass: #93b277; }
.weather-orca { --sky: #f6e3b4; --fells: #97a5ab; --grass: #84a862; }
.weather-right { --sky: #d8dfdc; --fells: #8b9aa0; --grass: #b3ad68; }
.weather-humpback { --sky: #f3c79e; --fells: #9a8b9a; --grass: #bb9a5e; }
.weather-sperm { --sky: #b9b4d2; --fells: #7d82a3; --grass: #c9cdc8; }
.weather-blue { --sky: #2f4269; --fells: #5c7099; --grass: #dbe4ee; }

.sky { fill: var(--sky); }
.sun { fill: #fffbe9; }
.far-fells { fill: var(--fells); }
.snow { fill: #f7fafb; }
.hills { fill: color-mix(in srgb, var(--grass) 65%, var(--fells)); }
.meadow { fill: var(--grass); }
.sky, .far-fells, .hills, .meadow { transition: fill 1s; }

.turf { fill: color-mix(in srgb, var(--grass) 70%, #22331c); }
.gable { fill: #7a5a3c; }
.door { fill: #30251c; }
.smoke { fill: none; stroke: #fff; stroke-width: .9; stroke-linecap: round; opacity: .6; }

.sand { fill: #dccfb4; }
.wet-sand { fill: #c6b99e; }
.sea { fill: #4b8496; stroke: #f4f8f5; stroke-width: 1.4; }
.surf { animation: lap 6s ease-in-out infinite alternate; }

@keyframes lap { to { transform: translate(15px, 1.5px); } }
