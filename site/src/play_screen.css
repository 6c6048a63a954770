.status-bar {
  display: grid;
  grid-template-columns: 1fr auto 1fr;
  align-items: center;
  height: 3.75rem;
}

.bends { display: flex; gap: 0.3rem; margin: 0; padding: 0; list-style: none; }

.bends li {
  margin: 0;
  padding: 0.15rem 0.5rem;
  border: 1px solid transparent;
  border-radius: 1rem;
  color: var(--mist);
  font-size: 0.85rem;
}

.bends li.found { color: var(--gold); }
.bends li.found::before { content: "✦ " / "found "; }
.bends li[aria-current] { border-color: currentColor; font-weight: 600; }
.bends li[aria-current]:not(.found) { color: white; }

.progress { display: flex; align-items: center; gap: 0.5rem; margin: 0; color: var(--mist); font-size: 0.85rem; white-space: nowrap; }
.progress b { padding: 0.15rem 0.5rem; border: 1px solid; border-radius: 1rem; color: white; font-weight: 600; }
.progress small { display: block; color: #ffb199; line-height: 1; }

.moon { width: 2.6rem; height: 2.6rem; overflow: visible; }
.moon circle { fill: #161b48; stroke: #565fa8; stroke-width: 0.4; }
.moon path { fill: #fff6dc; filter: drop-shadow(0 0 2px #fff6dcaa); }

.corner { display: flex; align-items: center; gap: 0.9rem; justify-self: end; }
.sound { width: 2.6rem; padding: 0; border: 0; background: none; box-shadow: none; color: var(--mist); }
.leave { min-height: 2.2rem; margin-right: -0.7rem; padding-inline: 0.8rem; color: var(--mist); font-size: 0.85rem; }
.lanterns { display: flex; gap: 0.6rem; }

/* A high-contrast theme doesn't recolor the canvas, so what's drawn straight on it keeps its colors. */
.sound, .lantern { forced-color-adjust: none; }

.lantern {
  width: 1.15rem;
  height: 1.45rem;
  border-block: 3px solid #565fa8;
  border-radius: 45% / 38%;
  background: #23295e;
  transition: background 0.8s, box-shadow 0.8s;
}

.lantern.lit {
  border-color: #c9913a;
  background: radial-gradient(#ffe2a0, #f0503c 75%);
  box-shadow: 0 0 14px #ff7a45aa;
}

/* Its height is fixed, so that the sky never shifts under a finger when the words change. */
.prompt { display: flex; align-items: center; justify-content: space-between; gap: 1rem; height: 5.5rem; }

/* Words that don't fit spill up over the sky, and never push the buttons down. */
.prompt p { display: grid; align-content: end; min-height: 0; max-height: 100%; margin: 0; line-height: 1.3; }
.prompt strong { font: 1.4rem var(--font-heading); }
.prompt span { color: var(--mist); }
.finish { min-width: 9.5rem; }

@media (max-width: 56rem) {
  .bends li:not([aria-current]) { display: none; }
}

@media (width < 40rem) {
  .status-bar { height: 3rem; }

  .prompt {
    flex-direction: column;
    justify-content: start;
    gap: 0.4rem;
    height: 6.6rem;
    padding-block: 0.25rem;
    text-align: center;
  }

  .prompt strong { font-size: 1.15rem; }
  .prompt span { font-size: 0.85rem; }
}

@media (max-height: 30rem) and (min-width: 40rem) {
  .status-bar { height: 2.6rem; }
  .moon { width: 2rem; height: 2rem; }
  .prompt { height: 3.4rem; }
  .prompt strong { font-size: 1.1rem; }
}

@media (max-height: 30rem) and (40rem <= width < 48rem) {
  .prompt span { font-size: 0.85rem; line-height: 1.1; }
}
