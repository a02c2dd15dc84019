/* The slip is at the foot of the window, so that a longer sentence never moves a held slider. */
.slip {
  position: sticky;
  z-index: 3;
  bottom: 0;
  display: flex;
  align-items: center;
  justify-content: space-between;
  gap: 1.25rem;
  margin: 1.25rem 1.75rem;
  padding: 0.8rem 1.4rem;
  border-radius: var(--radius);
  outline: 1px solid #d9bd7a88;
  outline-offset: -5px;
  background: var(--cloth);
  box-shadow: 0 6px 22px -4px #1a1000a0;
  color: #f8f0da;
  overflow-wrap: anywhere;

  [role="status"] { display: flex; flex-wrap: wrap; align-items: baseline; column-gap: 0.6rem }
  p { margin: 0; line-height: 1.3 }
  .headline { color: #f0d38c; font-size: 1.4rem }
  .caveat { color: #f0d38c; font-style: italic }
  .sentence { width: 100% }
  button { flex: none; border: 0; outline-color: #fff; background: #f0d38c; color: #2b2116; font-size: 1rem }
  button:hover { background: #fae5af }
}

/* A control that takes the focus is scrolled clear of the slip, unless it's under the pointer. */
.book :is(input, button, textarea):not(:hover) { scroll-margin-bottom: 10rem }

.toasts { --toasts-inset: auto 1rem 8.5rem auto }

/* On a phone, that would be over an open form's buttons. */
:root:has(dialog[open]) .toasts { --toasts-inset: auto 1rem 0.5rem auto }
