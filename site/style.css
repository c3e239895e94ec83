@import "stet/look";

@palette { color: #9c3328; gray: warm }

/* The sheets' queries are in em and rem wherever text is what has to fit, so that they follow the player's default font.
   Those that several sheets use are these, and each of the others has its reason beside it.

   37.5em   A phone. It's 600px at the usual font of 16px.
   600px    A phone too, for what's drawn on the beach, which shrinks with the window and takes no notice of the font.
   20em     Less room for text than a phone of 320px has at the usual font. A window of 360px only comes to this with large text.
   17.8rem  The same, for the inside of a panel. That phone leaves 286px there, which is 17.875rem.

   test/large_text.mjs tries windows just past most of these, so change its list along with them. */

:root {
  --ink: #2a2521;
  --parchment: #f4ecda;
  --paper: #fdf9ee;
  --rule: #ddd0b4;
  --faint-ink: #6b5f50;
  --fjord: #1f3440;
  --danger-ink: #96281c;
  --gold: #e9b02c;
  --pale-gold: #fff1bf;
  --slide: 90ms ease-out;
  --font-heading: "Iowan Old Style", "Palatino Linotype", Palatino, Georgia, "Liberation Serif", serif;
}

body { margin: 0; background: var(--parchment); color: var(--ink); }
button { max-width: 100%; white-space: normal; }

dialog { background: var(--paper); color: var(--ink); }
dialog h2 { font: 700 1.5rem/1.15 var(--font-heading); }
dialog > header { display: flex; align-items: center; justify-content: space-between; gap: 1rem; }
dialog > header h2 { margin: 0; }

/* Large text on a phone needs the room that a dialog leaves at its sides. */
@media (width < 20em) {
  dialog { max-width: calc(100% - .5rem); padding-inline: 1rem; }
  dialog > header { flex-wrap: nowrap; gap: .25rem; }
}

/* Every table has this class, which strips extra/data_table's look down to ruled lines. */
.plain-table { width: 100%; margin: 0; padding: 0; border: 0; background: none; }
.plain-table table { width: 100%; min-width: 0; table-layout: fixed; background: none; }
.plain-table tr { --row-background: transparent; }
.plain-table :is(th, td) { height: auto; border-color: var(--rule); background: none; }

/* The saga's tables of this year's whales and of past years have this one too. */
.saga-table { margin: .5rem 0 .8rem; }
.saga-table table { table-layout: auto; }
.saga-table :is(th, td) { padding: .25rem .5rem; }

@media (max-width: 37.5em) {
  .saga-table :is(th, td) { min-width: 0; padding: .4rem .2rem; font-size: .8rem; white-space: normal; }
}

/* Each person keeps their colors on the beach and in the tables. */
.who-you { --coat: var(--gold); --hair: #6b4423; }
.who-gunnhild { --coat: #b5443a; --hair: #d9a441; }
.who-ketil { --coat: #2f6fa8; --hair: #c8642c; }
.who-thora { --coat: #3f8455; --hair: #efd27a; }
.who-ulf { --coat: #7a4f9c; --hair: #d5d5d0; }
.who-sigrid { --coat: #1e8a8a; --hair: #b84a26; }
.who-orm { --coat: #59636e; --hair: #f3f1ea; }
.who-asa { --coat: #b84f86; --hair: #4a3222; }
.who-hrafn { --coat: #8a5a2b; --hair: #33302f; }

@media (prefers-reduced-motion: reduce) {
  *, *::before, *::after { animation: none !important; transition: none !important; }
}
