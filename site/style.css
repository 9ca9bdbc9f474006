@import "stet/look";

@palette { color: #f2c05c; gray: cool }

:root {
  --font-heading: "Iowan Old Style", "Palatino Linotype", Palatino, Georgia, "Liberation Serif", serif;
  --font-size: 14px;
  --night: #0b1026;
  --hull: #141b38;
  --raised: #202a50;
  --seam: #2f3a68;
  --gold: #f2c05c;
  --met: #8fd694;
  --unmet: #ff9d87;
  --background: var(--hull);
  --card: var(--hull);
  --popover: var(--raised);
  --muted: var(--raised);
  --secondary: var(--seam);
  --accent: var(--seam);
  --border: var(--seam);
}

.app {
  display: grid;
  grid-template:
    "bridge bridge bridge" auto
    "tools stage side" minmax(0, 1fr)
    / auto minmax(0, 1fr) 23rem;
  height: 100dvh;
}

.stage {
  grid-area: stage;
  position: relative;
  background: var(--night);
}

.side {
  grid-area: side;
  display: grid;
  grid-template-rows: auto minmax(0, 1fr);
  border-left: 1px solid var(--seam);

  [role="tablist"] { margin: 0; padding: 0.25rem 1rem 0; }
}

.panel {
  display: flex;
  flex-direction: column;
  gap: 1.1rem;
  margin: 0;
  padding: 1rem;
  overflow-y: auto;

  p { margin: 0 0 0.4rem; }
  hgroup { margin: 0; }

  h2 {
    margin: 0 0 0.4rem;
    font: 700 0.72rem var(--font-sans);
    letter-spacing: 0.08em;
    text-transform: uppercase;
    color: var(--gold);
  }

  h2.title {
    margin: 0;
    font: 700 1.6rem var(--font-heading);
    letter-spacing: 0;
    text-transform: none;
    color: var(--foreground);
  }
}

/* On a narrow screen, the tools and the panels go under the village. */
@media (max-width: 52rem) and (orientation: portrait) {
  .app {
    grid-template:
      "bridge" auto
      "stage" min(100vw, 52dvh)
      "tools" auto
      "side" minmax(0, 1fr)
      / minmax(0, 1fr);
  }

  .side { border-left: 0; }
}

@media (max-width: 62rem) and (orientation: landscape) {
  .app { grid-template-columns: auto minmax(0, 1fr) 18.5rem; }
}
