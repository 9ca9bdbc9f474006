.bridge {
  grid-area: bridge;
  position: relative;
  display: flex;
  align-items: center;
  gap: 0.5rem 1.75rem;
  padding: 0.5rem 1rem;
  border-bottom: 1px solid var(--seam);
}

h1 { margin: 0; font-size: 1.3rem; white-space: nowrap; }

dl { display: flex; gap: 1.5rem; margin: 0; white-space: nowrap; }
dt { font-size: 0.72rem; color: var(--muted-foreground); }
dd { margin: 0; font-size: 1.2rem; font-weight: 700; line-height: 1.2; font-variant-numeric: tabular-nums; }
dd small { font-size: 0.75rem; font-weight: 400; color: var(--muted-foreground); }

.controls { display: flex; gap: 0.25rem; margin-left: auto; white-space: nowrap; }
.play { min-width: 6rem; }

.progress {
  position: absolute;
  inset: auto auto -1px 0;
  height: 2px;
  background: var(--gold);
}

/* Where there isn't room for them, these words are only read aloud. */
@media (max-width: 70rem) {
  .ghost span { position: absolute; clip-path: inset(50%); }
}

@media (max-width: 58rem) {
  .bridge { gap: 0.25rem 1rem; padding: 0.35rem 0.6rem; }
  h1 { position: absolute; clip-path: inset(50%); }
}

@media (max-width: 38rem) {
  .bridge { flex-wrap: wrap; }
  dl { flex: 1 0 100%; justify-content: space-between; gap: 0.5rem; }
  .controls, .play { flex: auto; }
}
