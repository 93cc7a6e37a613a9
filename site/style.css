@import "stet/look";

/* The colors are those of a riad: fired clay, Majorelle blue, saffron and mint. */
@palette { color: #b04a22; gray: warm }

:root {
  --font-size: 15px;
  --radius: 12px;
  --font-heading: "Iowan Old Style", "Palatino Linotype", Palatino, Georgia, "Liberation Serif", serif;
  --background: light-dark(#fdf8f0, #17130f);
  --majorelle: #26357f;
  --saffron: #f0b43c;
}

h1 { font-size: clamp(1.7rem, 6vw, 2.1rem) }
h2 { font-size: 1.45rem }
h3 { font-size: 1.25rem; line-height: 1.2 }
h2, h3 { font-family: var(--font-heading) }
main > section { border-top: 1px solid var(--border); padding-top: 1.5rem }
h1, h2, h3, p { overflow-wrap: anywhere }

.tiled { background: var(--majorelle) url(./zellige.svg) center / 56px; color: #fff }
.field { display: grid; gap: .3rem; align-content: start }
.field-pair { display: grid; grid-template-columns: repeat(2, minmax(0, 1fr)); gap: 1rem }
.two-lines { display: grid }
.two-lines small { color: var(--muted-foreground); font-weight: 400 }
.signed-out { visibility: hidden }

/* The dinner screen and the kitchen both show a row of nights, and then one night's pots. */
.nights [role=tab] { flex: none; align-self: stretch; align-items: start; height: auto; padding-block: .5rem }
.night { display: grid; grid-template-columns: minmax(0, 1fr); gap: 1.25rem }
.night > h2 { margin-block: .75rem -.5rem }
.pots { display: grid; grid-template-columns: repeat(auto-fit, minmax(min(25rem, 100%), 1fr)); gap: 1rem }

/* All the rules for paper. A view's own sheet comes after this one, so those that override it start
   with .night. test/printout.mjs tries them. */
@media print {
  .screen-only { display: none }
  .night .banner { padding: 0; background: none; color: #000 }

  /* A browser doesn't reliably keep a grid's items whole across pages, as it does with blocks. */
  .night, .pots, .night .line, .night .line ol { display: block }
  .night > * + * { margin-top: 1.25rem }
  .night > h2 { margin-top: 2rem }
  .pots > * + * { margin-top: 1rem }
  .night .line ol, .night .line li + li { margin-top: .75rem }

  /* A pot is on one page. So is a party with its marks and its note, even in a pot that's taller
     than a page, and so is a table's row, which is no wider than that. */
  .pot, .diners li, .line li, .night tr { break-inside: avoid }
  .night tr { overflow-wrap: anywhere }

  /* A heading is printed with its first party, and so is whatever comes between them. */
  .kitchen > h2, .to-prepare, .line > p { break-after: avoid }
  .pot > .below, .night table { break-before: avoid }
}
