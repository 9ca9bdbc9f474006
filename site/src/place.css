.story {
  margin: 0;
  padding: 0 0 0 0.9rem;
  border-left: 2px solid var(--gold);
  font: italic 1.12rem / 1.45 var(--font-heading);
  color: #f6ecd4;
}

#visitors strong { display: block; margin-top: 0.3rem; font-weight: 600; }
