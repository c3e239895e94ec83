.masthead { display: flex; flex-wrap: wrap; align-items: center; justify-content: space-between; gap: .3rem 1.25rem; padding: .45rem 1.25rem; background: var(--fjord); color: var(--parchment); }
h1 { margin: 0; font: 700 1.45rem var(--font-heading); white-space: nowrap; }

.progress { display: flex; gap: .15rem; margin: 0; padding: 0; list-style: none; }
.progress li { display: grid; justify-items: center; margin: 0; padding: .2rem .45rem; border-radius: 8px; font-size: .75rem; line-height: 1.25; color: #b4c2c8; white-space: nowrap; }
.progress li[aria-current=true] { background: #ffffff21; color: #fff; }

nav { display: flex; gap: .4rem; }
button { border: 1px solid #ffffff45; background: none; color: inherit; box-shadow: none; }
button:hover { background: #ffffff21; }

/* The title, the whales and the buttons take about 62em in one line. The rest allows for a wider typeface. */
@media (max-width: 73.75em) {
  .progress { order: 1; width: 100%; justify-content: center; }
}

/* A phone shows just the stars and the icons. Their words are still there for a screen reader. */
@media (max-width: 37.5em) {
  .masthead { padding: .45rem .5rem; column-gap: .5rem; }
  h1 { font-size: 1.25rem; }
  button { width: 2.25rem; padding: 0; gap: 0; }
  .progress li { padding: .25rem .2rem; }
  .tally, .progress li > span:first-child { position: absolute; clip-path: inset(50%); width: 1px; overflow: hidden; }
}

/* With large text on a small screen, the title wraps and the stars keep to one line.
   The stars and the bar's padding take about 20.5em, so this goes on to 21em. It does so only from 360px, where the layout is promised
   for large text, which leaves a phone of 320px at the usual font its stars at full size. */
@media (width < 20em), (360px <= width < 21em) {
  h1 { flex: 1; white-space: normal; }
  .progress { gap: 0; }
  .progress li { padding-inline: 1vw; font-size: 3.6vw; }
}
