/* What changes when the window hasn't room for every column. */
.thumb-index {
  margin-bottom: 0.5rem;

  [role="tablist"] {
    display: grid;
    grid-template-columns: repeat(auto-fill, minmax(9.5rem, 1fr));
    gap: 0.3rem;
    margin: 0;
    border: 0;
    box-shadow: none;
  }

  [role="tab"] {
    display: block;
    height: auto;
    margin: 0;
    padding: 0.3rem 0.6rem;
    border: 1px solid var(--rule);
    border-radius: var(--radius);
    background: color-mix(in srgb, var(--paper) 50%, transparent);
    box-shadow: none;
    color: var(--text);
    line-height: 1.2;
    text-align: left;
  }

  [role="tab"][aria-selected="true"] { border-color: var(--text); background: var(--paper) }
  .column-name { display: block; overflow: hidden; text-overflow: ellipsis; white-space: nowrap }
  small { padding-left: 1.4rem; color: var(--faded); font-size: 0.88rem; font-style: italic }
}

@media (width >= 76rem) {
  .thumb-index.spare { display: none }
}

@media (width >= 80rem) {
  .thumb-index.just-fits { display: none }
}

/* On a phone, one column faces the original, and a row's heading goes above its left-hand cell. */
@media screen and (width < 44rem) {
  main { padding: 0.5rem 0.5rem 0 }

  /* All that's above the sliders is kept short, so that the first screen shows one. */
  .masthead { gap: 0.4rem 0.6rem; align-items: center; margin-bottom: 0.5rem }
  .masthead h1 { font-size: 1.4rem }
  .masthead p { font-size: 0.82rem; line-height: 1.15 }
  .cone { width: 2.1rem; height: 3.1rem }
  .tools { flex: 1 1 100%; justify-content: space-between; gap: 0.15rem }
  .tools button:not(.icon) { padding-inline: 0.5rem; font-size: 0.92rem }
  .tools button:not(.icon) svg { display: none }
  .leaders label { font-size: 0.92rem }
  .put-away { font-size: 0.88rem; line-height: 1.15 }
  .thumb-index [role="tab"] { padding-block: 0.1rem; font-size: 0.95rem; line-height: 1.1 }
  .pages thead th { padding-top: 0.5rem }
  .hop-name { font-size: 1.2rem }
  .verso .standing { margin-bottom: 0.3rem }
  .verso .standing, .chapter p { font-size: 0.82rem; line-height: 1.15 }

  .book { --verso-width: 50%; border-width: 4px }
  .book::after { opacity: 0.6 }

  .pages :is(table, thead, tbody) { display: block }
  .pages tr { display: grid; grid-template: auto 1fr / 50% 50% }
  .pages tr > :is(th, td, .verso[scope]) { position: relative; left: 0; width: auto; min-width: 0; max-width: none; padding-inline: 0.7rem }
  .pages tr > .verso { grid-column: 1 }
  .pages tr > :is(.verso[colspan], :not(.verso)) { grid-row: 1 / 3 }
  .pages tr > :not(.verso) { grid-column: 2 }
  .pages tbody tr > th.verso[scope="row"] { padding-block: 0.4rem 0; border: 0 }
  .pages tr > td.verso { padding-top: 0 }
  .column:not(.facing) { display: none }

  .chapter .column, .total .column, .contribution .column { align-content: end }
  tbody tr:not(.chapter, .total, .contribution) > .column { padding-top: 1.73rem }
  .chapter h2 { font-size: 1.02rem; letter-spacing: 0 }
  thead + tbody .chapter > * { padding-top: 0.3rem }

  .weight { --multiplier-width: 0px; position: relative }
  .multiplier { position: absolute; right: 0; bottom: 100% }

  .foot { margin-inline: -0.5rem }
  .foot .warnings { width: auto; margin-inline: 0.5rem; font-size: 0.88rem }
  .slip { gap: 0.6rem; padding: 0.7rem 0.9rem; border-radius: 0; font-size: 0.92rem }
  .slip .headline { font-size: 1.1rem }
}
