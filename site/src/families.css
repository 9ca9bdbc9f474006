.seeker {
  display: grid;
  gap: 0.35rem;
  margin-bottom: 0.5rem;
  padding: 0.7rem 0.8rem;
  border-left: 3px solid var(--unmet);
  border-radius: var(--radius);
  background: var(--raised);

  &.good { border-color: var(--met); }
  header { display: flex; flex-wrap: wrap; align-items: baseline; justify-content: space-between; }
  h3 { margin: 0; font-size: 1.15rem; }
  p { margin: 0; }
}

small { color: var(--muted-foreground); }

.household {
  position: relative;
  margin: 0 -0.5rem;
  padding: 0.3rem 0.5rem;
  border-radius: var(--radius);

  &:hover { background: var(--raised); }
  button { display: flex; align-items: baseline; justify-content: space-between; width: 100%; }
  button::after { content: ""; position: absolute; inset: 0; }
  strong { font-weight: 600; }
}

.option { font-size: 0.8rem; font-weight: 400; color: var(--muted-foreground); }
