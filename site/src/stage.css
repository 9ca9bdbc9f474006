canvas {
  position: absolute;
  inset: 0;
  width: 100%;
  height: 100%;
  touch-action: none;
  cursor: grab;
  outline-offset: -3px;
}

canvas.working { cursor: crosshair; }

.caption, .advice {
  position: absolute;
  inset: 0.75rem auto auto 0.75rem;
  max-width: 15rem;
  margin: 0;
  padding: 0.35rem 0.7rem;
  border-radius: var(--radius);
  background: #0b1026cc;
  pointer-events: none;
}

.advice { inset: auto auto 0.75rem 0.75rem; max-width: 11rem; font-size: 0.8rem; }

.let-go { position: absolute; inset: 0.75rem 0.75rem auto auto; }

.view-buttons {
  position: absolute;
  inset: auto 0.75rem 0.75rem auto;
  display: flex;
  gap: 0.35rem;
}

/* In a small picture, these have to keep to the corners that the ring leaves free. */
@media (max-width: 38rem), (max-height: 32rem) {
  .caption { inset: 0.25rem auto auto 0.25rem; padding: 0.15rem 0.4rem; font-size: 0.75rem; }
  .advice, .view-buttons .icon { display: none; }
  .let-go { inset: 0.25rem 0.25rem auto auto; }
  .view-buttons { inset: auto 0.25rem 0.25rem auto; }
  .view-buttons span { position: absolute; clip-path: inset(50%); }
}
