#next-step {
  margin: 0.6rem 0 0;
  padding: 0.6rem 0.8rem;
  border: 1px solid var(--gold);
  border-radius: var(--radius);
  color: var(--gold);
  font-weight: 600;
}

.help {
  width: min(54rem, 94vw);
  max-width: none;

  header { display: flex; align-items: center; justify-content: space-between; }
  h2 { margin: 0; font: 700 1.5rem var(--font-heading); }
  h3 { margin: 1rem 0 0.25rem; font-size: 1rem; color: var(--gold); }
  p { margin: 0 0 0.5rem; }
  ul { margin: 0 0 0.5rem; padding: 0; list-style: none; }
  li { margin: 0.3rem 0; padding-left: 1.5rem; text-indent: -1.5rem; }
}

.pages {
  display: flex;
  flex-wrap: wrap;
  gap: 0 2.5rem;

  > :first-child { flex: 2 1 22rem; }
  > :last-child { flex: 1 1 13rem; }
}
