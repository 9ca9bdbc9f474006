.move-finder { display: grid; justify-items: start; gap: 0.35rem; margin: 0.3rem 0 0.6rem; }

.offer {
  display: grid;
  justify-content: start;
  gap: 0.1rem;
  width: 100%;
  height: auto;
  padding: 0.4rem 0.7rem;
  text-align: start;
  white-space: normal;

  small { font-weight: 400; color: var(--muted-foreground); }
}

.no-move { margin: 0; }
