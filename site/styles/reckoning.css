.total {
  > * { border-bottom: 3px double var(--rule) }
  th { font-weight: 700 }
  em { color: var(--faded) }
  .lot { text-align: right }
  b { font-size: 1.9rem; font-weight: 400; line-height: 1 }
  .winning b { color: var(--ink); font-weight: 700 }
}

.line { display: flex; align-items: baseline; justify-content: space-between }
.working { color: var(--faded); font-size: 0.9rem }

.bar { height: 3px; margin-top: 2px; background: var(--rule) }
.bar div { height: 100%; background: var(--ink) }
.short .bar div { opacity: 0.4 }

.weight { display: grid; grid-template-columns: 1fr 2.5rem; align-items: center }
.multiplier { color: var(--rubric); font-weight: 700; text-align: right; white-space: nowrap }
