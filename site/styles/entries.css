/* The parts of the book that the brewer fills in. */
.pages td small { display: block; color: var(--faded); font-size: 0.85rem; font-style: italic }

.sniffed > * { vertical-align: top }
.sniffed small { text-align: center }

.scores {
  display: flex;
  justify-content: space-between;
  max-width: 12rem;
  margin-inline: auto;

  label { display: grid; place-items: center; gap: 0; margin: 0; color: var(--faded); font-size: 0.95rem; font-weight: 400 }
  label > * { grid-area: 1 / 1 }
  span { z-index: 0; pointer-events: none }

  input {
    width: 1.5rem;
    height: 1.5rem;
    margin: 0;
    border: 1px solid transparent;
    border-radius: 50%;
    background: none;
    box-shadow: none;
    appearance: none;
    cursor: pointer;
  }

  input::before, input::after { content: none }
  input:hover { background: var(--rule) }
  .usual input { border: 1px dashed var(--text) }
  input:checked { background: var(--ink) }
  input:checked + span { color: var(--paper); font-weight: 700 }
}

.verso .scores { margin-right: 0 }

.blank {
  display: flex;
  align-items: baseline;
  gap: 0.35rem;
  margin: 0;
  padding-inline: 0.4rem;
  border-bottom: 1px dotted var(--faded);
  background: light-dark(#ffffff70, #ffffff0a);
  font: inherit;

  &:focus-within { outline: 2px solid var(--rubric) }

  input {
    flex: 1;
    width: 0;
    min-width: 0;
    height: 1.9rem;
    min-height: 0;
    padding: 0;
    border: 0;
    outline: 0;
    background: none;
    box-shadow: none;
    color: inherit;
    font: inherit;
    text-align: right;
    text-overflow: ellipsis;
  }

  span { flex: none; min-width: 1.8rem; color: var(--faded); font-size: 0.9rem }
}

.verso .blank { max-width: 12rem; margin-left: auto }

.advice { margin: 0; padding-top: 0.2rem; color: var(--rubric); font-size: 0.88rem; line-height: 1.2; overflow-wrap: anywhere }

.figure { text-align: right }
.figure em { color: var(--faded) }
:is(.amounts, .costs, .batches) > * { vertical-align: baseline }
:is(.amounts, .costs, .batches) small { text-align: right }

/* A blend's figures follow from its lots, so they're printed where a lot's are written in. */
.averaged { color: var(--ink); font-weight: 700; line-height: 1.5rem; text-align: center }
.derived, .runs-out { font-size: 0.92rem; text-align: right }
.runs-out { margin-top: 0.3rem; color: var(--rubric); font-style: italic }

.part {
  display: flex;
  flex-wrap: wrap;
  align-items: baseline;
  column-gap: 0.3rem;
  font-size: 0.9rem;

  :first-child { color: var(--faded); font-size: 0.82rem }
  :last-child { margin-left: auto }
}

.amounts .part :last-child { font-weight: 700 }

.casks {
  display: flex;
  flex-wrap: wrap;
  justify-content: end;
  gap: 2px;
  margin-top: 0.3rem;

  svg { width: 1rem; height: 1.25rem; fill: none; stroke: var(--faded); stroke-width: 0.8; opacity: 0.45 }
  .full { fill: color-mix(in srgb, var(--ink) 45%, var(--paper)); stroke: var(--ink); opacity: 1 }
}
