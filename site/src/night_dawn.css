p { margin: 0; text-wrap: balance; }

ol {
  display: flex;
  flex-wrap: wrap;
  justify-content: center;
  gap: 0.75rem;
  max-width: 64rem;
  margin: 0;
  padding: 0;
  list-style: none;
}

li {
  width: clamp(6.6rem, 14vw, 12rem);
  margin: 0;
  padding: 0.5rem;
  color: var(--mist);
  font-size: 0.9rem;
}

li svg { display: block; width: 100%; fill: currentColor; opacity: 0.55; }
li polyline { fill: none; stroke: none; stroke-width: 14; }

li.found { border-color: color-mix(in srgb, var(--gold) 33.3%, transparent); color: var(--gold); }
li.found svg { opacity: 1; filter: drop-shadow(0 0 5px var(--glow)); }
li.found polyline { stroke: currentColor; }
