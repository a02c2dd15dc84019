.pages thead th { padding: 0.9rem 0.75rem 0; text-align: center; vertical-align: top }
.portraits td { padding-block: 0; text-align: center; vertical-align: top }
.portraits .column { padding-inline: 0.25rem }

.kicker { color: var(--ink); font-size: 0.92rem; font-variant-caps: small-caps; letter-spacing: 0.14em }
.hop-name { font-size: 1.4rem; overflow-wrap: anywhere }
.blend .hop-name { margin-inline: -0.5rem; font-size: 0.98rem; text-wrap: balance }
.per-batch { color: var(--faded); font-size: 0.88rem }

thead .shares {
  width: auto;
  height: 1.7rem;
  min-height: 0;
  margin-top: 0.2rem;
  padding-block: 0;
  background-color: var(--paper);
  font-size: 0.92rem;
}

.standing { margin-top: 0.35rem; min-height: 2.5em; font-size: 0.95rem; font-style: italic }
.verso .standing { min-height: 0; margin-bottom: 0.9rem; text-wrap: balance }
.short .standing { color: var(--rubric) }
.short .standing strong { display: block; font-style: normal }

.rose {
  display: block;
  width: 100%;
  max-width: 9.8rem;
  margin: 0.15rem auto;
  overflow: visible;

  path { stroke-linejoin: round; vector-effect: non-scaling-stroke }
  circle { fill: var(--ink) }
  text { fill: var(--faded); font-size: 13px; font-style: italic }
}

.bract { fill: color-mix(in srgb, var(--ink) 35%, var(--paper)); stroke: var(--ink) }
.veins { fill: none; stroke-width: 0.5 }
.tracing { fill: none; stroke: var(--text); stroke-width: 1.2; stroke-dasharray: 3 3 }

.stamp {
  display: inline-block;
  padding: 0.15rem 0.7rem;
  border: 3px double;
  color: var(--ink);
  font-style: normal;
  font-variant-caps: small-caps;
  letter-spacing: 0.08em;
  rotate: -2.5deg;
}

@media (prefers-reduced-motion: no-preference) {
  .stamp { animation: stamp 0.2s ease-in }
}

@keyframes stamp {
  from { opacity: 0; scale: 1.4 }
}

thead tr { outline: none }
thead .column { position: relative }
.remove { position: absolute; top: 0.4rem; right: 0.3rem; color: var(--faded) }

.empty-bench { padding-bottom: 0; text-align: center; vertical-align: bottom }
.empty-bench .row { justify-content: center; margin-top: 1rem }
