.whole {
  display: flex;
  height: 1rem;
  border-radius: 1rem;
  overflow: hidden;
}

ul { margin: 0.6rem 0 0.8rem; padding: 0; list-style: none; }
li { display: flex; align-items: center; gap: 0.5rem; margin: 0.15rem 0; }
i { width: 0.65rem; height: 0.65rem; border-radius: 50%; }
b { margin-left: auto; font-variant-numeric: tabular-nums; }

#idle button { display: flex; width: 100%; padding: 0.15rem 0; }
#idle button:hover { color: var(--gold); }

.register {
  width: min(60rem, 94vw);
  max-width: none;

  header { display: flex; align-items: center; justify-content: space-between; margin-bottom: 1rem; }
  h3 { margin: 0; font: 700 1.4rem var(--font-heading); }
  :global(td) { white-space: normal; }
}
