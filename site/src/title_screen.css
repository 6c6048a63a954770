/* Where there's no room for both, the story scrolls and the buttons stay. */
.story { padding-block: clamp(0.75rem, 3.5vh, 2rem) 1.25rem; overflow-y: auto; text-align: center; }

h1 {
  margin: 0;
  font: clamp(1.6rem, min(7vw, 6vh), 3.2rem) / 1.15 var(--font-heading);
  letter-spacing: 0.01em;
  text-shadow: 0 0 1.5rem #8d9bffaa;
}

.story p { max-width: 46rem; margin: 0.5rem auto 0; color: var(--mist); text-wrap: balance; }
.story strong { color: var(--gold); font-weight: inherit; }

.invitation {
  display: flex;
  flex-wrap: wrap;
  align-items: center;
  justify-content: center;
  gap: 0.5rem 1.5rem;
  padding-block: 1.25rem 1rem;
}

.controls { margin-top: -0.4rem; }
.invitation .buttons :global(button) { min-width: 8.5rem; min-height: 3rem; font-size: 1.1rem; }

.invitation .go-on { flex-basis: 100%; align-items: center; justify-content: center; margin-bottom: 0.2rem; }
#played { margin: 0; color: var(--mist); font-size: 0.85rem; white-space: nowrap; }

@media (max-width: 40rem), (max-height: 30rem) {
  .story, .invitation { padding-block: 0.6rem; }
  .invitation .buttons :global(button) { min-height: 2.6rem; font-size: 1rem; }
  .controls { display: none; }
  .story p { font-size: 0.875rem; line-height: 1.35; }
}

@media (max-height: 30rem) {
  .invitation { gap: 0.3rem 0.75rem; }
  .invitation .buttons :global(button) { min-width: 0; padding-inline: 1rem; }
}
