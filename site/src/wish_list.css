.wishes {
  display: grid;
  gap: 0.15rem;
  margin: 0;
  padding: 0;
  list-style: none;
  font-size: 0.85rem;

  li { display: flex; margin: 0; color: var(--met); }
  li::before { content: attr(data-sign) / ""; flex: none; width: 1.6rem; }
  li.unmet { color: var(--unmet); }
}
