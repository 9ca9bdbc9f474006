@import "stet/look";

@palette { color: #f2c05c; gray: cool }

:root {
  --font-heading: "Iowan Old Style", "Palatino Linotype", Palatino, Georgia, "Liberation Serif", serif;
  --font-size: 14px;
  --night: #0b1026;
  --hull: #141b38;
  --raised: #202a50;
  --seam: #2f3a68;
  --background: var(--hull);
  --card: var(--hull);
  --popover: var(--raised);
  --muted: var(--raised);
  --accent: var(--seam);
  --border: var(--seam);
}

.app {
  display: grid;
  grid-template: "bridge bridge" auto "stage side" minmax(0, 1fr) / minmax(0, 1fr) 24rem;
  height: 100dvh;
}

.bridge {
  grid-area: bridge;
  display: flex;
  align-items: center;
  gap: 0.5rem 1.75rem;
  padding: 0.5rem 1rem;
  border-bottom: 1px solid var(--seam);

  h1 { font-size: 1.3rem; white-space: nowrap; }
}

.stage {
  grid-area: stage;
  position: relative;
  background: var(--night);
}

.side {
  grid-area: side;
  border-left: 1px solid var(--seam);
}
