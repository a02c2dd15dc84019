.total {
  > * { border-bottom: 3px double var(--rule) }
  th { font-weight: 700 }
  em { color: var(--faded) }
  .column { text-align: right }
  b { font-size: 1.9rem; font-weight: 400; line-height: 1 }
  .winning b { color: var(--ink); font-weight: 700 }
}

.line { display: flex; align-items: baseline; justify-content: space-between }
.working { color: var(--faded); font-size: 0.9rem }

.bar { height: 3px; margin-top: 2px; background: var(--rule) }
.bar div { height: 100%; background: var(--ink) }
.short .bar div { opacity: 0.4 }

.weight {
  --multiplier-width: 2.5rem;

  display: grid;
  grid-template-columns: minmax(0, 1fr) var(--multiplier-width);
  align-items: center;
  container-type: inline-size;
}
.multiplier { color: var(--rubric); font-weight: 700; text-align: right; white-space: nowrap }

/* A slider is a frame that moves over the eleven notches of its track, as on a slide rule. */
.track, .weight input { grid-area: 1 / 1 }

.track {
  display: grid;
  grid-template-columns: repeat(11, minmax(0, 1fr));
  gap: 1px;
  font-size: 0.75rem;
  font-weight: 700;
  line-height: 1rem;
  text-align: center;

  span { height: 1rem; background: color-mix(in srgb, var(--ink) 48%, var(--paper)); transition: background-color 0.2s }
  .undecided { background: var(--rule) }
}

.weight input {
  --notch-width: calc((100cqw - var(--multiplier-width)) / 11);

  width: 100%;
  height: 1.8rem;
  margin: 0;
  padding: 0;
  background: none;
  appearance: none;
  cursor: ew-resize;

  /* Stet's look clips a slider to its rounded ends, which would cut the frame and its focus ring. */
  overflow: visible;
  scroll-margin-top: 4px;  /* The ring reaches this far. */

  &::-webkit-slider-runnable-track { height: 100%; background: none }
  &::-moz-range-track, &::-moz-range-progress { background: none }

  &::-webkit-slider-thumb {
    box-sizing: border-box;
    width: var(--notch-width);
    height: 1.8rem;
    margin: 0;
    border: solid var(--text);
    border-width: 6px 2px;
    border-radius: 4px;
    background: none;
    box-shadow: 0 0 0 1.5px var(--paper);
    clip-path: none;
    appearance: none;
  }

  &::-moz-range-thumb {
    box-sizing: border-box;
    width: var(--notch-width);
    height: 1.8rem;
    border: solid var(--text);
    border-width: 6px 2px;
    border-radius: 4px;
    background: none;
    box-shadow: 0 0 0 1.5px var(--paper);
  }
}
