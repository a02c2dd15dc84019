/* The forms for a new lot and a new blend. */
.form-dialog {
  --ink: var(--rubric);

  width: 26rem;
  border: 5px solid var(--cloth);
  background: var(--paper);
  color: var(--text);

  form { display: grid; gap: 0.65rem }
  h2 { margin: 0; font-size: 1.5rem; font-weight: 400; font-variant-caps: small-caps; text-align: center }
  footer { justify-content: end; margin-top: 0.6rem }
  .scores { width: 100%; max-width: none }
  .scores input { width: 1.9rem; height: 1.9rem }
}

.form-row { display: grid; grid-template-columns: 6rem 1fr; align-items: center }
.form-row .advice { grid-column: 2 }

.instruction { margin: 0.5rem 0 0; color: var(--faded); font-style: italic; line-height: 1.25 }

.new-lot form { margin-top: 0.65rem }
.new-blend select { width: 100%; min-width: 0 }

.forecast {
  display: grid;
  grid-auto-columns: minmax(0, 1fr);
  grid-auto-flow: column;
  gap: 1rem;
  min-height: 8.5rem;
  padding-top: 0.65rem;
  border-top: 3px double var(--rule);
  line-height: 1.25;
  text-align: center;
  overflow-wrap: anywhere;

  p { margin: 0; font-size: 0.95rem }
  b { font-size: 1.9rem; font-weight: 400 }
  small { display: block; color: var(--faded); font-size: 0.9rem; font-style: italic }
}
