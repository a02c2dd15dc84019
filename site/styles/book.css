/* The open book. Its left-hand page stays put if there are so many columns that they scroll. */
.book {
  --label-width: calc(0.36 * var(--verso-width));
  --least-width: 10.6rem;

  /* The left-hand page gives up some width before the columns have to scroll. */
  --left-over: calc(min(100vw, 82rem) - 5rem - var(--columns) * var(--least-width));
  --verso-width: clamp(21rem, min(33vw, var(--left-over)), 27rem);

  position: relative;
  margin: 0;
  padding: 0;
  border: 7px solid var(--cloth);
  border-radius: 7px;
  background: var(--paper);
  box-shadow: 0 14px 30px -14px #2b1b08aa;
}

/* The shadow in the gutter. */
.book::after {
  content: "";
  position: absolute;
  z-index: 2;
  inset: 0 auto 0 calc(var(--verso-width) - 2rem);
  width: 4rem;
  background: linear-gradient(90deg, #0e070000, #0e070010 34%, #0e070050 50%, #0e07000e 62%, #0e070000);
  pointer-events: none;
}

.pages { position: relative; overflow-x: auto }

/* A column is scrolled clear of the left-hand page. Padding the book instead would have the browser take
   that page's own controls for hidden, and scroll to show them. */
.column, .column :is(input, select, button) { scroll-margin-left: var(--verso-width) }

.pages table { width: 100%; border-collapse: separate; border-spacing: 0; font-size: inherit }

:where(.pages) :is(th, td) {
  height: auto;
  padding: 0.3rem 0.8rem;
  border: 0;
  color: inherit;
  font: inherit;
  line-height: 1.25;
  white-space: normal;
  vertical-align: middle;
}

:where(.pages) p { margin: 0 }
.pages tr { background: none }
.pages tbody:last-child tr:last-child > * { padding-bottom: 1.5rem }

/* The shadow fills any hairline between rows, through which a column beneath would show. */
.verso { position: sticky; z-index: 1; left: 0; background: var(--paper); box-shadow: 0 1px var(--paper) }

.verso[scope="row"] {
  width: var(--label-width);
  min-width: var(--label-width);
  padding-inline: 1.75rem 0;
}

td.verso:not([colspan]) {
  left: var(--label-width);
  width: calc(var(--verso-width) - var(--label-width));
  min-width: calc(var(--verso-width) - var(--label-width));
  padding-inline: 0 1.75rem;
}

.verso[colspan] { padding-inline: 1.75rem }

/* The columns share the right-hand page equally, whatever is written in them. */
.column { min-width: var(--least-width); max-width: var(--least-width); overflow-wrap: anywhere; transition: background-color 0.25s }

/* Those that are put away keep their share, so that one can come back without moving the rest. */
@media screen and (width >= 44rem) {
  .book.leaders-only {
    .pages { container-type: inline-size }
    table { width: 0 }  /* It grows to fit its columns, and has nothing over to share out. */
    .column { --share: max(var(--least-width), (100cqw - var(--verso-width)) / var(--columns)); min-width: var(--share); max-width: var(--share) }
  }
}

.column.winning { background-color: color-mix(in srgb, var(--ink) 11%, transparent) }
.column.short { color: var(--faded) }

.chapter {
  > * { padding-block: 1.1rem 0.35rem; border-bottom: 1px solid var(--faded); vertical-align: bottom }
  + tr > * { padding-top: 0.6rem }
  h2 { margin: 0; font-size: 1.2rem; font-weight: 400; font-variant-caps: small-caps; letter-spacing: 0.04em }
  h2 span { color: var(--rubric) }
  p { color: var(--faded); font-size: 0.92rem; font-style: italic }
}

/* The first chapter comes straight after the names, and so needn't repeat them. */
thead + tbody .column-name { display: none }
thead + tbody .chapter > * { padding-top: 0 }

.column-name { font-variant-caps: small-caps; letter-spacing: 0.02em }

.column-letter {
  display: inline-block;
  min-width: 1.15rem;
  border-radius: 1rem;
  background: var(--ink);
  color: var(--paper);
  font-size: 0.8rem;
  font-weight: 700;
  line-height: 1.15rem;
  text-align: center;
  vertical-align: 0.08em;
}
