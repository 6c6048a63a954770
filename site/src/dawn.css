.dawn {
  display: grid;
  grid-area: 1 / 1 / -1 / -1;
  align-content: safe center;
  justify-items: center;
  gap: clamp(1rem, 3.2vh, 2rem);
  margin: 0;
  padding: 2.5rem 1rem 7rem;
  overflow-y: auto;
  background:
    radial-gradient(70% 11rem at 50% calc(100% + 3rem), #ffd9a0, #ff9a7a66 55%, transparent),
    linear-gradient(var(--night), #1d2160 45%, #4a3580 78%, #8f4f86);
  background-attachment: local;
  text-align: center;
  animation: daybreak 1.2s;
}

@keyframes daybreak { from { opacity: 0; } }

p { margin: 0; text-wrap: balance; }
hgroup { display: grid; gap: 0.5rem; max-width: 44rem; }

h1 {
  margin: 0;
  outline: none;
  font: clamp(1.6rem, 5vw, 3rem) / 1.15 var(--font-heading);
  letter-spacing: 0;
}

hgroup p { color: var(--mist); font-size: 1.1rem; }
hgroup .eyebrow { color: var(--gold); font-size: 0.85rem; letter-spacing: 0.3em; text-transform: uppercase; }

.again { display: flex; flex-wrap: wrap; justify-content: center; gap: 0.75rem 1.5rem; }
.again .buttons { flex: initial; flex-wrap: wrap; justify-content: center; }
.again :global(#about-vigil), .aside { color: #e3dcf7; }
.aside { max-width: 38rem; font: italic 1rem / 1.45 var(--font-heading); }
