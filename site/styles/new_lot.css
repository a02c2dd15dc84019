.new-lot {
  --ink: var(--rubric);

  width: 26rem;
  border: 5px solid var(--cloth);
  background: var(--paper);
  color: var(--text);

  form { display: grid; gap: 0.65rem }
  h2 { margin: 0; font-size: 1.5rem; font-weight: 400; font-variant-caps: small-caps; text-align: center }
  footer { justify-content: end; margin-top: 0.6rem }
  .scores { width: 100%; max-width: none }
  .scores input { width: 1.9rem; height: 1.9rem }
}

.form-row { display: grid; grid-template-columns: 6rem 1fr; align-items: center }
.form-row .advice { grid-column: 2 }

.instruction { margin: 0.5rem 0 0; color: var(--faded); font-style: italic; line-height: 1.25 }
