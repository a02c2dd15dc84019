body {
  color: var(--text);
  font-variant-numeric: lining-nums tabular-nums;
}

main {
  max-width: 82rem;
  margin-inline: auto;
  padding: 1.1rem 1.5rem 0;
}

.masthead {
  display: flex;
  flex-wrap: wrap;
  align-items: end;
  gap: 0.6rem 0.8rem;
  margin-bottom: 0.9rem;

  hgroup { flex: 1 1 15rem }
  h1 { font-size: clamp(1.6rem, 4vw, 2.4rem); font-weight: 400; line-height: 1.1; letter-spacing: 0 }
  p { margin: 0; color: var(--faded); font-style: italic; line-height: 1.3 }
}

.cone { --ink: light-dark(#476b22, #a3c873); flex: none; width: 2.8rem; height: 4.1rem }
.stalk { fill: none; stroke: var(--ink); stroke-width: 1.6; stroke-linecap: round }

.tools { display: flex; flex-wrap: wrap; gap: 0.25rem }
.tools button:not(.ghost, .primary, :hover) { background: var(--paper) }

button { font-size: 1rem }
.ghost:disabled { background: none }

main > .alert { margin-bottom: 0.9rem }

.leaders {
  display: flex;
  flex-wrap: wrap;
  align-items: start;
  gap: 0.2rem 1.25rem;
  margin-bottom: 0.5rem;
  line-height: 1.35rem;

  label { margin: 0; font: inherit; font-size: 1rem }
}

.put-away { flex: 1 1 20rem; margin: 0; color: var(--faded); font-size: 1rem; font-style: italic; overflow-wrap: anywhere }
.put-away .column-name { display: inline-block; color: var(--text); font-style: normal }

/* steady.stet sets these, to keep a held slider still. A scrollbar that came would shift it sideways. */
@media screen {
  .steady-gap { height: var(--steady-gap) }
  main { min-height: calc(100vh + var(--steady-scroll)) }
  :root:has(.leaders :checked) { overflow-y: scroll }
}

.method {
  padding: 0.75rem 1.75rem 3rem;

  h2 { margin: 0 0 0.75rem; font-size: 1.2rem; font-weight: 400; font-variant-caps: small-caps; letter-spacing: 0.06em; text-align: center }
  dl { display: grid; grid-template-columns: repeat(auto-fit, minmax(11rem, 1fr)); gap: 1rem 2.25rem; margin: 0 }
  dl div { display: block }
  dt { color: var(--rubric); font-size: 1.05rem; font-style: italic }
  dd { margin: 0; font-size: 1rem; line-height: 1.35 }
}

@media print {
  html:root { background: none; font-size: 10px; print-color-adjust: exact }
  main :is(.tools, .leaders label, .remove, .shares, .thumb-index, .slip button, .warnings) { display: none }
  main .foot { position: static }
  main .column { min-width: 0; padding-inline: 0.5rem }

  /* Paper doesn't scroll. It has room for 6.3 columns' width, of which the original takes 2.3. */
  main .book { zoom: min(1, 6.3 / (var(--shown) + 2.3)) }
}
