figure {
  position: relative;
  width: min(100%, 46rem);
  margin: 0;
  padding: 1.5rem clamp(0.5rem, 2.5vw, 1.5rem) 0.75rem;
}

svg { overflow: visible; }

/* The margins hold the numbers along each side. */
.chart { display: block; width: calc(100% - 1.8rem); height: clamp(8rem, 22vh, 14rem); margin: 0 0 2.5rem 1.8rem; }
text { fill: var(--mist); font-size: clamp(0.6rem, 2vw, 0.8rem); }
.degrees { text-anchor: end; dominant-baseline: central; }
.place { text-anchor: middle; }

.rule { stroke: var(--faint-line); }
.step { stroke: color-mix(in srgb, var(--mist) 60%, transparent); stroke-width: 1.5; }
.reading { stroke: #ff7d8c; stroke-width: 2; stroke-dasharray: 7 4; }
.star { fill: var(--gold); filter: drop-shadow(0 0 4px var(--glow)); }
.ring { fill: #12153f; stroke: var(--mist); stroke-width: 1.5; }

figcaption { display: flex; flex-wrap: wrap; justify-content: center; gap: 0.2rem 1.1rem; margin: 0; color: var(--mist); font-size: 0.9rem; }
figcaption span { display: flex; align-items: center; gap: 0.35rem; }
figcaption svg { width: 1.1rem; height: 1.1rem; }

h2 { margin: 0; font: 1.15rem var(--font-heading); letter-spacing: 0; }
.history { display: grid; gap: 0.6rem; width: min(100%, 46rem); }
.history p { margin: 0; color: var(--mist); text-wrap: balance; }
#not-kept { margin-bottom: 0.5rem; color: var(--gold); }
.history ol { display: flex; flex-wrap: wrap; justify-content: center; gap: 0.5rem; margin: 0; padding: 0; list-style: none; }

.history li {
  display: grid;
  width: 8.5rem;
  margin: 0;
  padding: 0.35rem 0;
  font-size: 0.95rem;
  line-height: 1.35;
}

.history li[aria-current="true"] { border-color: color-mix(in srgb, var(--gold) 60%, transparent); color: var(--gold); }
time { color: var(--mist); font-size: 0.8rem; }

@media (max-width: 30rem) {
  .chart :is(.star, .ring) { scale: 0.8; }
}

/* A high-contrast theme doesn't recolor the chart's marks, so they keep the night behind them. */
@media (forced-colors: active) {
  figure.dawn-card { forced-color-adjust: none; background: var(--night); }
}
