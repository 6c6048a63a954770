@import "stet/look";

@palette { color: #f2b84b; gray: cool }

:root {
  --font-heading: "Iowan Old Style", "Palatino Linotype", Palatino, Georgia, "Liberation Serif", serif;
  --night: #090c24;
  --mist: #b9c1ee;
  --gold: #ffcd73;
  --glow: #ffb046;
  --faint-line: color-mix(in srgb, var(--mist) 13.3%, transparent);
  --button-edge: color-mix(in srgb, var(--mist) 33.3%, transparent);
  --button-fill: #141a48aa;
}

html, body { background: var(--night); }

main {
  display: grid;
  grid-template: "top" auto "stage" minmax(0, 1fr) "bottom" auto / minmax(0, 1fr);
  height: 100dvh;
  background: none;
  color: #f1f2ff;
}

main > canvas {
  position: fixed;
  inset: 0;
  width: 100%;
  height: 100%;
  outline: none;
  cursor: crosshair;
  touch-action: none;
}

#stage { grid-area: stage; }
main > header { grid-area: top; }
main > footer { grid-area: bottom; }

main > :is(header, footer) {
  position: relative;
  z-index: 1;
  width: min(100%, 78rem);
  margin: 0 auto;
  padding-inline: clamp(0.75rem, 3vw, 2rem);
  user-select: none;
}

.buttons { display: flex; flex: none; gap: 0.6rem; }
.footnote { flex-basis: 100%; margin: 0; color: var(--mist); font-size: 0.85rem; text-align: center; }

.dawn-card {
  border: 1px solid var(--faint-line);
  border-radius: 0.8rem;
  background: color-mix(in srgb, var(--night) 53.3%, transparent);
}

button {
  min-height: 2.6rem;
  padding-inline: 1.2rem;
  border: 1px solid var(--button-edge);
  border-radius: 2rem;
  background: var(--button-fill);
  color: inherit;
}

button:enabled:hover { background: #27307a; }
button.primary { border-color: transparent; background: var(--gold); color: #201500; font-weight: 600; }
button.primary:enabled:hover { background: #ffdf9f; }

@media (max-width: 22rem) {
  button { padding-inline: 0.55rem; }
}
