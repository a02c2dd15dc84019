/* The parts of the book that the brewer fills in. */
.pages td small { display: block; color: var(--faded); font-size: 0.85rem; font-style: italic }

.sniffed > * { vertical-align: baseline }
.sniffed small { text-align: center }

.scores {
  display: flex;
  justify-content: space-between;
  max-width: 12rem;
  margin-inline: auto;

  label { display: grid; place-items: center; gap: 0; margin: 0; color: var(--faded); font-size: 0.95rem; font-weight: 400 }
  label > * { grid-area: 1 / 1 }
  span { z-index: 0; pointer-events: none }

  input {
    width: 1.5rem;
    height: 1.5rem;
    margin: 0;
    border: 1px solid transparent;
    border-radius: 50%;
    background: none;
    box-shadow: none;
    appearance: none;
    cursor: pointer;
  }

  input::before, input::after { content: none }
  input:hover { background: var(--rule) }
  .usual input { border: 1px dashed var(--text) }
  input:checked { background: var(--ink) }
  input:checked + span { color: var(--paper); font-weight: 700 }
}

.verso .scores { margin-right: 0 }
