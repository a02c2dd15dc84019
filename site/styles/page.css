body {
  color: var(--text);
  font-variant-numeric: lining-nums tabular-nums;
}

main {
  max-width: 82rem;
  margin-inline: auto;
  padding: 1.1rem 1.5rem 0;
}

.masthead {
  display: flex;
  flex-wrap: wrap;
  align-items: end;
  justify-content: space-between;
  gap: 0.6rem 1.5rem;
  margin-bottom: 0.9rem;

  h1 { font-size: clamp(1.7rem, 4vw, 2.4rem); font-weight: 400; line-height: 1.1; letter-spacing: 0 }
  p { margin: 0; color: var(--faded); font-style: italic }
}

.tools { display: flex; flex-wrap: wrap; gap: 0.25rem }

button { font-size: 1rem }
.ghost:disabled { background: none }
