.looks {
  display: flex;
  align-items: center;
  padding-left: 0.8rem;
  border: 1px solid var(--button-edge);
  border-radius: 2rem;
  background: var(--button-fill);
  color: var(--mist);
}

.looks :global(svg) { margin-right: 0.3rem; }
.looks button { border: 0; padding-inline: 0.8rem; background: none; box-shadow: none; color: var(--mist); }
.looks button:hover { color: white; }
.looks button[aria-pressed="true"] { background: #dfe3ff; color: var(--night); }
.looks small { color: inherit; opacity: 0.8; }

@media (max-width: 22rem) {
  .looks button { padding-inline: 0.4rem; }
}
