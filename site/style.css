@import "stet/look";

@palette { color: #f2c05c; gray: cool }

:root {
  --font-heading: "Iowan Old Style", "Palatino Linotype", Palatino, Georgia, "Liberation Serif", serif;
  --font-size: 14px;
  --night: #0b1026;
  --hull: #141b38;
  --raised: #202a50;
  --seam: #2f3a68;
  --gold: #f2c05c;
  --met: #8fd694;
  --unmet: #ff9d87;
  --background: var(--hull);
  --card: var(--hull);
  --popover: var(--raised);
  --muted: var(--raised);
  --accent: var(--seam);
  --border: var(--seam);
}

.app {
  display: grid;
  grid-template:
    "bridge bridge bridge" auto
    "tools stage side" minmax(0, 1fr)
    / auto minmax(0, 1fr) 23rem;
  height: 100dvh;
}

.stage {
  grid-area: stage;
  position: relative;
  background: var(--night);
}

.side {
  grid-area: side;
  border-left: 1px solid var(--seam);
}
