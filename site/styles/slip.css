/* The slip is at the foot of the window, so that a longer sentence never moves a held slider. */
.foot { position: sticky; z-index: 3; bottom: 0; margin: 1.25rem 1.75rem; pointer-events: none }
.foot > * { pointer-events: auto }

.slip {
  display: flex;
  align-items: center;
  justify-content: space-between;
  gap: 1.25rem;
  padding: 0.8rem 1.4rem;
  border-radius: var(--radius);
  outline: 1px solid #d9bd7a88;
  outline-offset: -5px;
  background: var(--cloth);
  box-shadow: 0 6px 22px -4px #1a1000a0;
  color: #f8f0da;
  overflow-wrap: anywhere;

  [role="status"] { display: flex; flex-wrap: wrap; align-items: baseline; column-gap: 0.6rem }
  p { margin: 0; line-height: 1.3 }
  .headline { color: #f0d38c; font-size: 1.4rem }
  .caveat { color: #f0d38c; font-style: italic }
  .sentence { width: 100% }
  button { flex: none; border: 0; outline-color: #fff; background: #f0d38c; color: #2b2116; font-size: 1rem }
  button:hover { background: #fae5af }
}

/* Warnings stand on the slip, to the right of the sliders, and never scroll out of the window. */
.foot:has(.warnings) { top: 0 }
.foot .warnings { width: 50%; margin: 0 0 0.3rem auto; box-shadow: 0 4px 16px -4px #1a1000a0 }

.warnings {
  max-height: 30dvh;
  overflow-y: auto;
  border: 2px solid var(--rubric);
  border-radius: var(--radius);
  background: var(--paper);
  color: var(--rubric);
  font-size: 0.95rem;
  line-height: 1.2;
  overflow-wrap: anywhere;

  > div { display: flex; align-items: center; padding: 0.35rem 0.3rem 0.35rem 0.7rem }
  > div + div { border-top: 1px solid var(--rule) }
  p { flex: 1; margin: 0 }
  button { flex: none }
}

/* An open form would cover them, so it shows them itself. Its first field still gets the focus. */
.foot:has(~ dialog[open]) .warnings, dialog .warnings button { display: none }
dialog .warnings { margin-bottom: 0.65rem }

.toasts { --toasts-inset: auto 1rem 8.5rem auto }

/* That would be over a warning. */
.foot:has(.warnings) ~ * .toasts { --toasts-inset: 0.5rem auto auto 1rem }

/* On a phone, either would be over an open form's buttons. */
:root:has(dialog[open]) .toasts { --toasts-inset: auto 1rem 0.5rem auto }
