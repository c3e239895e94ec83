@import "stet/look";

@palette { color: #9c3328; gray: warm }

:root {
  --ink: #2a2521;
  --parchment: #f4ecda;
  --paper: #fdf9ee;
  --rule: #ddd0b4;
  --faint-ink: #6b5f50;
  --fjord: #1f3440;
  --gold: #e9b02c;
  --pale-gold: #fff1bf;
  --slide: 90ms ease-out;
  --font-heading: "Iowan Old Style", "Palatino Linotype", Palatino, Georgia, "Liberation Serif", serif;
}

body { margin: 0; background: var(--parchment); color: var(--ink); }

@media (prefers-reduced-motion: reduce) {
  *, *::before, *::after { animation: none !important; transition: none !important; }
}
