.tools {
  grid-area: tools;
  display: flex;
  flex-direction: column;
  justify-content: safe center;
  gap: 0.25rem;
  padding: 0.5rem;
  overflow: auto;
  border-right: 1px solid var(--seam);
}

button {
  display: grid;
  justify-items: center;
  gap: 0.1rem;
  padding: 0.55rem 0.4rem;
  border-radius: var(--radius);
  font-size: 0.8rem;
  font-weight: 600;
  text-align: center;
  white-space: nowrap;

  :global(svg) { width: 1.4rem; height: 1.4rem; }
  small { font-size: 0.7rem; font-weight: 400; color: var(--muted-foreground); }
  small.short { color: var(--unmet); }

  &:hover { background: var(--raised); }
  &:disabled { opacity: 0.4; }

  &[aria-pressed="true"] {
    background: var(--gold);
    color: var(--night);

    small { color: inherit; }
  }
}

@media (max-width: 52rem) and (orientation: portrait) {
  .tools {
    flex-direction: row;
    gap: 0;
    padding: 0.25rem;
    border-right: 0;
    border-block: 1px solid var(--seam);
  }

  button {
    flex: auto;
    align-content: start;
    padding: 0.3rem 0.15rem;
    font-size: 0.72rem;

    small { font-size: 0.65rem; }
  }
}

/* On the narrowest phones, Take down goes on two lines to leave the others some room. */
@media (max-width: 24rem) {
  span { width: min-content; white-space: normal; line-height: 1.2; }
}

@media (max-height: 34rem) and (orientation: landscape) {
  .tools { display: grid; grid-template-columns: 1fr 1fr; align-content: safe center; gap: 0; }
  button { padding: 0.3rem; font-size: 0.72rem; }
}
