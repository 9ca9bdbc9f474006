/* On a small screen the account scrolls, and the buttons stay in sight. */
.question {
  display: grid;
  grid-template-rows: minmax(0, 1fr) auto;
  gap: 0.6rem;
  width: min(40rem, 94vw);
  max-width: none;
  max-height: 94dvh;
  padding: 1rem;
  overflow: hidden;
}

.account { overflow-y: auto; outline-offset: 0.25rem; }

h2 { margin: 0 0 0.3rem; font: 700 1.35rem var(--font-heading); }
h3 { margin: 0 0 0.15rem; font: 600 1rem var(--font-sans); }
p { margin: 0; }

.affected {
  display: grid;
  grid-template-columns: repeat(auto-fit, minmax(min(17rem, 100%), 1fr));
  gap: 0.6rem 1rem;
  margin: 0.7rem 0;

  section { margin: 0; }
}

.contentment { font-weight: 600; color: var(--gold); }
footer { display: flex; justify-content: end; gap: 0.5rem; margin: 0; }

/* On a phone that's on its side, a notice of an earlier refusal may still be in the other corner. */
@media (max-height: 32rem) {
  footer { justify-content: start; }
}
