.timeline { margin-bottom: 0.9rem; }

h3 { margin: 0; font: 600 0.85rem var(--font-sans); }

.bar {
  position: relative;
  height: 0.55rem;
  margin: 0.3rem 0;
  border-radius: 1rem;
  background: var(--raised);
  overflow: hidden;

  span { position: absolute; min-width: 3px; height: 100%; box-shadow: -1px 0 var(--hull); }
}

ol { margin: 0; padding: 0; list-style: none; font-size: 0.85rem; }
li { display: flex; align-items: baseline; gap: 0.45rem; margin: 0; }
i { flex: none; width: 0.55rem; height: 0.55rem; border-radius: 50%; }
small { margin-left: auto; color: var(--muted-foreground); white-space: nowrap; }
